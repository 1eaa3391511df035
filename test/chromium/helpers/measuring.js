// Draws an article with nothing but the exported rules, and measures its boxes.
import { check } from "./verdict.js";

const frame = document.body.appendChild(document.createElement("iframe"));

// Returns the element that holds the article.
export function draw(rules, width, html) {
  const page = frame.contentDocument;
  page.write(`<!doctype html><style>html { scrollbar-width: none } body { margin: 0 } ${rules}</style>`);
  page.write(`<article class="article">${html}</article>`);
  page.close();
  resize(width);
  return page.querySelector("article");
}

export function resize(width) {
  frame.style.width = `${width}px`;
  frame.getBoundingClientRect();
}

export const box = element => element.getBoundingClientRect();

// The box round the last piece of text in an element.
export function textBox(element) {
  let text = element;
  while (text.lastChild) text = text.lastChild;
  const range = element.ownerDocument.createRange();
  range.selectNode(text);
  return box(range);
}

// Far down a page, a box's edges are rounded (see blurIn), so a gap is read where it's on screen.
export function gap(upper, lower) {
  const view = upper.ownerDocument.defaultView;
  view.scrollTo(0, box(upper).bottom);
  const found = box(lower).top - box(upper).bottom;
  view.scrollTo(0, 0);
  return found;
}

export function textWidth(element) {
  const style = getComputedStyle(element);
  const edges = [style.borderLeftWidth, style.paddingLeft, style.paddingRight, style.borderRightWidth];
  return edges.reduce((width, edge) => width - parseFloat(edge), box(element).width);
}

// Chromium lays boxes out in 64ths of a pixel.
export function expectLength(what, found, expected, blur = 0) {
  check(Math.abs(found - expected) <= 1 / 64 + blur, `${what} is ${found}, not ${expected}`);
}

// A box's edges are read as floats of 24 bits, which can't hold 64ths beyond 262,144 px.
export function blurIn(article) {
  const { bottom } = box(article);
  return bottom > 2 ** 18 ? bottom * 2 ** -23 : 0;
}

export function expectMultiple(what, found, unit) {
  check(found % unit === 0, `${what} is ${found}, not a multiple of ${unit}`);
}
