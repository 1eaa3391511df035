// Small articles whose lengths were worked out by hand.
import { named } from "../helpers/designs.js";
import { inside } from "../helpers/markup.js";
import { box, draw, expectLength, expectMultiple, gap, textBox } from "../helpers/measuring.js";
import { check } from "../helpers/verdict.js";

export function run() {
  const [usual, gridless, largeBody, limited] = ["default", "gridless", "large_body", "limited"].map(name => named(name).rules);

  for (const [rules, line, space] of [[usual, 24, 16], [gridless, 25.5, 8.5]]) {
    for (const list of ["ul", "ol"]) {
      const article = draw(rules, 320, `<p>A</p><${list}><li>B<li>C</${list}><p>D</p>`);
      const lines = [...article.querySelectorAll("p, li")];
      lines.forEach((element, i) => {
        expectLength(`Line ${i} round ${list}`, box(element).height, line);
        if (i > 0) expectLength(`Gap ${i} round ${list}`, gap(lines[i - 1], element), space);
      });
      expectLength(`The width of the text in ${list}`, box(lines[1]).width, 252.8);
    }
  }

  // The body is 53.71 px here, and these are 13. The space below a paragraph is 52.
  for (const first of [
    "<h6>B</h6>",
    "<figure><figcaption>B</figcaption></figure>",
    "<table><caption>B</table>",
    "<table><caption>B<tr><td>C</table>",
  ]) {
    const article = draw(largeBody, 1440, `<p>A</p><ol><li>${first}</ol>`);
    const [before, small] = article.querySelectorAll("p, h6, figcaption, caption");
    expectLength(`The gap to an item that begins with ${first}`, gap(before, small), 52);
  }

  // Largest H1 is 62 px, and follows a reader's own text size as the scale does.
  for (const [text, width, size] of [[16, 1920, 62], [20, 1920, 77.5], [20, 320, 52.875]]) {
    const { firstChild } = draw(`html { font-size: ${text}px } ${limited}`, width, "<h1>Hello</h1>");
    expectLength(`At ${width} px with ${text} px text, the H1`, parseFloat(getComputedStyle(firstChild).fontSize), size);
  }

  const quoted = draw(usual, 320, "<blockquote><p>A</p></blockquote>").querySelector("p");
  expectLength("The width of a quotation's text", box(quoted).width, 260);

  for (const [width, column] of [[320, 280], [768, 660]]) {
    const article = draw(usual, width, "<figure><figcaption>A</figcaption></figure><p>B</p>");
    const [caption, next] = article.querySelectorAll("figcaption, p");
    expectLength(`At ${width} px, a caption's width`, box(caption).width, column);
    expectLength(`At ${width} px, the gap below a caption`, gap(caption, next), 16);
  }

  for (const [html, height] of [
    ["<p>A <code>b</code></p>", 24],
    ['<p>A <code style="display: inline-block">b</code></p>', 24],
    ['<p style="display: flex; align-items: baseline">A <code>b</code><small>c</small><b>d</b></p>', 24],
    ["<p>A <small>b</small></p>", 24],
    ["<h2>A <small>b</small></h2>", 28],
  ]) {
    expectLength(`The height of ${html}`, box(draw(usual, 320, html).firstChild).height, height);
  }

  for (const [width, line] of [[320, 24], [1440, 32]]) {
    for (const items of ["<small>By Jane</small><small>May 5</small>", "<strong>Jane</strong><em>May 5</em>"]) {
      const [, byline, next] = draw(usual, width, `<h1>A</h1><div style="display:flex">${items}</div><p>B</p>`).children;
      const [name, { height }] = [`At ${width} px, a row of ${items}`, box(byline)];
      expectMultiple(name, height, 4);
      check(height >= parseFloat(getComputedStyle(byline.firstChild).fontSize), `${name} is only ${height} tall`);
      check(textBox(byline).bottom <= box(next).top, `${name} overlaps the paragraph`);
    }

    for (const tag of ["small", "strong", "em"]) {
      const paragraph = draw(usual, width, `<p>A ${inside(tag, "b")}</p>`).firstChild;
      expectLength(`At ${width} px, a paragraph with ${tag}`, box(paragraph).height, line);
    }
  }

  const title = draw(usual, 320, "<table><caption>A<tr><td>Low tide</table>").querySelector("caption");
  expectLength("The size of a table's caption", parseFloat(getComputedStyle(title).fontSize), 15.45);
  expectLength("The line of a table's caption", box(title).height, 24);

  const reading = draw(usual, 320, "<p><ruby>A<rt>b</rt></ruby></p>").querySelector("rt");
  expectLength("The size of a reading over its word", parseFloat(getComputedStyle(reading).fontSize), 13);

  for (const width of [320, 768, 1440]) {
    for (const html of [
      "<ul><li>A<ul><li>B</ul><li>C</ul>",
      "<dl><dt>A<dd>B</dl>",
      "<pre><code>a\nb</code></pre>",
      "<hr>",
      "<p><canvas width=40 height=40></canvas></p>",
    ]) {
      const { firstChild, lastChild } = draw(usual, width, `<p>A</p>${html}<p>B</p>`);
      expectMultiple(`At ${width} px, the room for ${html}`, gap(firstChild, lastChild), 4);
    }
  }
}
