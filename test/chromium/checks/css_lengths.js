// Holds the lengths that the browser works out from the exported rules to those that the page shows.
import { cases } from "../helpers/designs.js";
import { draw, expectMultiple, resize } from "../helpers/measuring.js";
import { check } from "../helpers/verdict.js";

// These are in the order of the roles, and of the lengths that cases.stet gives for each. The
// last two tags share a role.
const tags = ["h1", "h2", "h3", "h4", "h5", "h6", "p", "figcaption", "caption"];
const properties = ["font-size", "line-height", "margin-top", "margin-bottom"];

// Chromium's floats have 24 bits, so past 8,000 px two roundings can come to more than 0.002.
function compare(what, found, expected) {
  const slack = Math.max(0.002, expected * 2 ** -22);
  check(Math.abs(found - expected) < slack, `${what} is ${found}, not ${expected}`);
}

// getComputedStyle would round these to six digits.
function lengthsOf(element) {
  const computed = element.computedStyleMap();
  return properties.map(name => computed.get(name).value);
}

// The three rules, held to the browser's own numbers with no slack.
function checkRules(where, found, { unit, minimum }) {
  found.forEach(([size, line], role) => {
    check(size >= Math.fround(minimum), `${where} ${tags[role]} is ${size}, under the minimum`);
    if (unit) expectMultiple(`${where} ${tags[role]}'s line`, line, unit);
    if (role < 5) check(size >= found[role + 1][0], `${where} ${tags[role]} is smaller than the next`);
  });
}

export function run() {
  const html = tags.map(tag => (tag === "caption" ? "<table><caption></table>" : `<${tag}></${tag}>`)).join("");
  cases.forEach(design => {
    const article = draw(design.rules, 200, html);
    for (const { width, column, styles } of design.samples) {
      resize(width);
      const where = `In design ${design.name} at ${width} px,`;
      compare(`${where} the column`, article.querySelector("p").clientWidth, column);
      const found = [...article.querySelectorAll(tags.join())].map(lengthsOf);
      tags.forEach((tag, role) => {
        const style = styles[Math.min(role, 7)];
        properties.forEach((name, i) => compare(`${where} ${tag}'s ${name}`, found[role][i], style[i]));
      });
      checkRules(where, found, design);
    }
  });
}
