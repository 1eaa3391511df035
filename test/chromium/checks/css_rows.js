// A row, a grid or a style makes blocks of inline tags. Each of those is then a line of its own.
import { handWritten } from "../helpers/designs.js";
import { oneOf } from "../helpers/dice.js";
import { inlineTags, inside } from "../helpers/markup.js";
import { box, draw, expectMultiple, textBox } from "../helpers/measuring.js";
import { check } from "../helpers/verdict.js";

const rowShapes = [
  (tag, html) => `<div style="display: flex">${inside(tag, html).repeat(2)}</div>`,
  (tag, html) => `<div class="row">Ag ${inside(tag, html)}</div>`,
  (tag, html) => `<p class="row" style="align-items: center">${inside(oneOf(inlineTags), "Ag")}${inside(tag, html)}</p>`,
  (tag, html) => `<h2 style="display: grid">${inside(tag, html).repeat(2)}</h2>`,
  (tag, html) => `<div><${tag} style="display: block">${html}</${tag}></div>`,
  (tag, html) => `<div><${tag} class="row">${inside("span", html).repeat(2)}</${tag}></div>`,
  tag => `<div><${tag} class="row" style="align-items: center">Ag</${tag}></div>`,
  (tag, html) => inside(tag, `<div class="row">${inside("span", html).repeat(2)}</div>`),
];

export function run() {
  handWritten.forEach(({ name: design, rules, unit }) => {
    const rows = rowShapes.flatMap(shape => inlineTags.map(tag => shape(tag, oneOf(["Ag", inside(oneOf(inlineTags), "Ag")]))));
    for (const width of [320, 768, 1440]) {
      const article = draw(`${rules} .row { display: flex } * { white-space: nowrap }`, width, rows.map(row => inside("section", row)).join(""));
      [...article.children].forEach((section, i) => {
        const name = `In design ${design} at ${width} px, ${rows[i]}`;
        const { top, bottom, height } = box(section);
        const size = parseFloat(getComputedStyle([...section.querySelectorAll("*")].at(-1)).fontSize);
        if (unit) expectMultiple(name, height, unit);
        check(height >= size - 1 / 64, `${name} is ${height} tall, and its text is ${size}`);

        // Subscripts and superscripts are moved out of their lines on purpose.
        if (section.querySelector("sub, sup")) return;
        const text = textBox(section);
        const middle = (text.top + text.bottom) / 2;
        check(top + size / 4 <= middle && middle <= bottom - size / 4, `${name} has its text at its edge`);
      });
    }
  });
}
