// Generates articles with every kind of block, nested in each other and with any inline markup, and
// holds what the browser draws to the table's lengths and the preview's indents.
import { cases } from "../helpers/designs.js";
import { oneOf, roll, several } from "../helpers/dice.js";
import { inlineTags, inside } from "../helpers/markup.js";
import { blurIn, box, draw, expectLength, expectMultiple, gap, textWidth } from "../helpers/measuring.js";
import { check } from "../helpers/verdict.js";

// These are in the order of a sample's styles.
const roles = ["h1", "h2", "h3", "h4", "h5", "h6", "article", "figcaption"];
const blockTags = "h1, h2, h3, h4, h5, h6, p, div, ul, ol, li, blockquote, figure, figcaption, pre, hr, img";

function words(depth = 3) {
  return several(3, () => (depth > 0 && roll(2) ? inside(oneOf(inlineTags), words(depth - 1)) : "Ag "));
}

// A picture's height is its owner's business, so these are a whole number of units.
function block(unit, depth) {
  const picture = `<img width="8" height="${5 * unit}" src="data:image/svg+xml,<svg xmlns='http://www.w3.org/2000/svg'/>">`;
  const caption = () => inside("figcaption", roll(2) ? words() : inside("p", words()));
  const blocks = () => several(2, () => block(unit, depth - 1));
  const list = contents => inside(oneOf(["ul", "ol"]), several(3, () => inside("li", contents())));
  const simple = [
    () => inside(oneOf(roles.slice(0, 6)), words()),
    () => inside("p", words()),
    () => inside("blockquote", words()),
    () => list(words),
    () => inside("figure", picture + caption()),
    () => inside("figure", oneOf([picture, caption() + picture])),
    () => inside("pre", oneOf([`${words()}\n\n  b`, inside("code", `a\n${words()}\n`)])),
    () => "<hr>",
  ];
  const nested = [
    () => inside("blockquote", blocks()),
    () => list(blocks),
    // No rule styles a div. It gives an item's own words a box that can be measured.
    () => list(() => inside("div", words()) + list(words)),
    () => inside("figure", inside(oneOf(["blockquote", "pre"]), words()) + caption()),
  ];
  return oneOf(depth > 0 ? [...simple, ...nested] : simple)();
}

// An element, and all that holds it within the article.
function withHolders(element) {
  return element.matches("article") ? [] : [element, ...withHolders(element.parentElement)];
}

function checkArticle(where, article, { unit, minimum }, { column, styles }) {
  const styleOf = element => {
    const [size, line, above, below] = styles[roles.indexOf(element.closest(roles.join()).localName)];
    return { size, line, above, below };
  };
  const body = styleOf(article);
  const blur = blurIn(article);
  const indentOf = element => ({ li: 1.6 * body.size, blockquote: body.size + 3 })[element.localName] ?? 0;
  const endsInCaption = element => element.matches("figure") && element.lastChild.matches("figcaption");
  const spaceBelow = element => (element.matches("img") || endsInCaption(element) ? 0 : styleOf(element).below);
  const spaceAbove = element => (element.matches("li > ul, li > ol") ? body.below : styleOf(element).above);
  const nameOf = element => withHolders(element).map(each => each.localName).reverse().join(" > ");

  const leaves = [...article.querySelectorAll(blockTags)].filter(element => !element.querySelector(blockTags));
  leaves.forEach((leaf, i) => {
    const name = `${where} ${nameOf(leaf)}`;
    const { height } = box(leaf);
    if (unit) expectMultiple(`${name}'s height`, height, unit);

    if (!leaf.matches("hr, img")) {
      const { size, line } = styleOf(leaf);
      expectLength(`${name}'s size`, parseFloat(getComputedStyle(leaf).fontSize), size);
      expectLength(`${name}'s line, in ${leaf.innerHTML},`, height / Math.round(height / line), line, blur);

      const width = textWidth(leaf);
      const room = withHolders(leaf).reduce((left, element) => left - indentOf(element), column);
      check(Math.abs(width - Math.max(room, 0)) < 0.1, `${name}'s width is ${width}, not ${room}`);
    }

    const next = leaves[i + 1];
    if (!next) return;
    const ending = withHolders(leaf).filter(element => !element.contains(next));
    const starting = withHolders(next).filter(element => !element.contains(leaf));
    const what = `${name}'s gap to ${nameOf(next)}`;
    expectLength(what, gap(leaf, next), Math.max(...ending.map(spaceBelow), ...starting.map(spaceAbove)), blur);
    if (unit) expectMultiple(what, gap(leaf, next), unit);
  });

  for (const element of article.querySelectorAll("*")) {
    const size = parseFloat(getComputedStyle(element).fontSize);
    check(size >= minimum, `${where} ${element.localName} is ${size}, under the minimum`);
  }

  // A marker has the body's size, unless that could push down a heading or a caption beside it.
  const smallest = Math.min(...styles.map(([size]) => size));
  for (const item of article.querySelectorAll("li")) {
    const size = parseFloat(getComputedStyle(item, "::marker").fontSize);
    const most = item.querySelector(roles.join()) ? 2 * smallest : Infinity;
    expectLength(`${where} a marker's size`, size, Math.min(body.size, most));
  }
}

export function run() {
  cases.forEach(design => {
    for (let round = 0; round < design.articles; round++) {
      const sample = oneOf(design.samples);
      const article = draw(design.rules, sample.width, several(12, () => block(design.unit ?? 4, 2)));
      checkArticle(`In design ${design.name} at ${sample.width} px,`, article, design, sample);
    }
  });
}
