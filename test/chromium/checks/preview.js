// Sets one article in the built page's preview and by the exported rules, and compares where each
// line of text is drawn. It knows no lengths of its own, so it notices a change to either side.
import { cases } from "../helpers/designs.js";
import { inApp, openApp, save, showPreview } from "../helpers/driving.js";
import { blurIn, box, draw, expectLength } from "../helpers/measuring.js";
import { check } from "../helpers/verdict.js";

const prose = "Text that looks right on a laptop often fails on a phone, so try it at every width. ".repeat(3).trim();
const codes = [
  "const scale = steps.map(step => base * ratio ** step);",
  `if (fit != off) {\n\tdo\tit\n\n      ${"deep   ".repeat(9)}\n}`,
  "unbroken".repeat(12),
];
const title = "A heading that is long enough to wrap";

// Items go in by one level at a time, and come out by any number.
const depths = [0, 1, 2, 3, 4, 5, 6, 6, 5, 2, 3, 0, 1, 2];
const nestedText = depths.map(depth => `${"  ".repeat(depth)}- ${title}`).join("\n");
const nestedHtml = depths.map((depth, i) => {
  const opening = depth > (depths[i - 1] ?? -1) ? "<ul>" : "";
  return `${opening}<li>${title}${"</ul>".repeat(Math.max(0, depth - (depths[i + 1] ?? -1)))}`;
}).join("");

// Each block, as Markdown and as HTML.
const blocks = [
  ...[1, 2, 3, 4, 5, 6].map(level => [`${"#".repeat(level)} ${title}`, `<h${level}>${title}</h${level}>`]),
  [prose, `<p>${prose}</p>`],
  [`- ${prose}\n- ${title}`, `<ul><li>${prose}</li><li>${title}</li></ul>`],
  [nestedText, nestedHtml],
  [`> ${prose}`, `<blockquote><p>${prose}</p></blockquote>`],
  [`999. ${prose}`, `<ol start="999"><li>${prose}</li></ol>`],
  ["unbroken".repeat(12), `<p>${"unbroken".repeat(12)}</p>`],
  [`Caption: ${prose}`, `<figure><div></div><figcaption>${prose}</figcaption></figure>`],
  ...codes.flatMap(code => [code, `<code>${code}</code>`].map(html => [`~~~\n${code}\n~~~`, `<pre>${html}</pre>`])),
  [`## ${title}`, `<h2>${title}</h2>`],
  // A caption is as wide as its table.
  [`Caption: ${prose}`, `<div></div><table width="100%"><caption>${prose}</caption></table>`],
];

// Each block's lines, from the screen's left edge and the first block's top. An item's marker comes
// before its words in the preview, and a nested list comes after them in the HTML.
function linesOf(elements, left) {
  const { top } = box(elements[0]);
  return elements.map(element => {
    const words = element.ownerDocument.createRange();
    words.selectNodeContents([...(element.querySelector("code") ?? element).childNodes].findLast(node => node.nodeType === Node.TEXT_NODE));
    return [...words.getClientRects()].map(line => ({ x: line.x - left, y: line.y - top, width: line.width }));
  });
}

function compareWithPreview(where, rules, width) {
  const article = draw(rules, width, blocks.map(([, html]) => html).join(""));
  for (const picture of article.querySelectorAll("div")) picture.style.height = inApp(".picture")[0].style.height;
  const elements = [...article.querySelectorAll("h1, h2, h3, h4, h5, h6, p, li, figcaption, caption, pre")];
  const previewed = linesOf(inApp(".block p"), box(inApp(".sheet")[0]).left);
  check(previewed.length === elements.length, `${where} the preview has ${previewed.length} blocks`);

  const blur = blurIn(article);
  linesOf(elements, 0).forEach((lines, i) => {
    const name = `${where} the preview's ${elements[i].parentElement.localName} > ${elements[i].localName}`;
    check(previewed[i].length === lines.length, `${name} has ${previewed[i].length} lines, not ${lines.length}`);
    lines.forEach((line, at) => {
      for (const side in line) expectLength(`${name}, line ${at}'s ${side}`, previewed[i][at]?.[side], line[side], blur);
    });
  });
}

export async function run() {
  await openApp();
  save("article", blocks.map(([markdown]) => markdown).join("\n\n"));
  for (const { name, design, rules, previewed } of cases) {
    if (previewed.length > 0) save("design", design);
    for (const width of previewed) {
      await showPreview(width);
      compareWithPreview(`In design ${name} at ${width} px,`, rules, width);
    }
  }
}
