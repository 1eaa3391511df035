// Generates blocks whose text has no spaces, and holds the words that are pasted from each to those
// that the browser draws apart.
import { oneOf, roll, several } from "../helpers/dice.js";
import { app, inApp, openApp, until } from "../helpers/driving.js";
import { inside } from "../helpers/markup.js";
import { box, draw } from "../helpers/measuring.js";
import { check } from "../helpers/verdict.js";

const ownLines = ["block", "flow-root", "list-item", "table", "-webkit-box", "BLOCK !important; display: inline"];
const rows = ["flex", "grid", "block flex", "flex; flex-direction: column"];
const inLine = ["inline", "contents", "block; display: inline", "inline; font-family: 'a;display:block;'"];

// Things that are side by side get a gap, as they would on a real page.
const gaps = "* { gap: 8px; border-spacing: 8px } body { font: 16px monospace }";

let pieces = 0;
const piece = () => `w${pieces++}x`;
const styled = (tag, display, html) => `<${tag} style="color: red; display: ${display}">${html}</${tag}>`;

function phrase(depth) {
  const tag = oneOf(["span", "a", "em", "small", "code", "my-tag"]);
  const within = () => several(3, () => phrase(depth - 1));
  const leaf = () => styled("span", oneOf(["inline", "block"]), piece());
  const simple = [
    piece,
    piece,
    () => styled(tag, "inline-block", oneOf([piece, leaf])()),
    () => styled(tag, oneOf(["inline-flex", "inline-grid; grid-auto-flow: column"]), several(3, leaf)),
    () => styled(tag, "table-cell", piece()),
    () => piece() + oneOf(["<br>", '<img width="8" height="8" src="/icon.svg">', '<svg width="8" height="8"></svg>']) + piece(),
    () => inside("button", piece()),
    () => styled(tag, "inline-block; width: 8px", "") + piece(),
  ];
  const nested = [
    () => inside(tag, within()),
    () => styled(tag, oneOf(inLine), within()),
    () => styled(tag, oneOf(ownLines), within()),
    () => styled(tag, oneOf(rows), within()),
  ];
  return oneOf(depth > 0 && roll(2) ? nested : simple)();
}

// Two pieces are one word if the second begins just where the first ends.
function drawnWords(block) {
  const page = block.ownerDocument;
  const texts = page.createTreeWalker(block, NodeFilter.SHOW_TEXT);
  let words = "", last;
  while (texts.nextNode()) {
    const range = page.createRange();
    range.selectNode(texts.currentNode);
    const next = box(range);
    const isJoined = last && Math.abs(next.left - last.right) < 1 && next.top < last.bottom - 4 && last.top < next.bottom - 4;
    words += (last && !isJoined ? " " : "") + texts.currentNode.data;
    last = next;
  }
  return words;
}

export async function run() {
  await openApp();
  const blocks = Array.from({ length: 600 }, () => {
    const tag = oneOf(["h1", "h2", "div", "li", "blockquote", "figcaption"]);
    return styled(tag, oneOf(["block", "block", ...rows]), several(4, () => phrase(2)));
  });

  const clipboardData = new app.DataTransfer();
  clipboardData.setData("text/html", blocks.join(""));
  inApp(".sheet")[0].dispatchEvent(new app.ClipboardEvent("paste", { clipboardData, bubbles: true }));
  await until(() => inApp(".block p")[0].textContent.includes("w0x"), "the paste");

  const pasted = inApp(".block p").map(block => block.textContent.replace("•", ""));
  check(pasted.length === blocks.length, `${pasted.length} blocks were pasted, not ${blocks.length}`);
  blocks.forEach((html, i) => {
    const drawn = drawnWords(draw(gaps, 20000, html).firstChild);
    check(pasted[i] === drawn, `${html} is pasted as "${pasted[i]}", and drawn as "${drawn}"`);
  });
}
