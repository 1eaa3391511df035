// Small pieces of HTML.
export const inlineTags = "a abbr b cite code del dfn em i kbd mark samp small strong sub sup tt var".split(" ");
export const inside = (tag, html) => `<${tag}>${html}</${tag}>`;
