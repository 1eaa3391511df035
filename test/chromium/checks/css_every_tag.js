// Holds each tag of HTML and MathML that can show text to the minimum, even within itself.
import { handWritten } from "../helpers/designs.js";
import { inside } from "../helpers/markup.js";
import { draw } from "../helpers/measuring.js";
import { check } from "../helpers/verdict.js";

const textTags = `a abbr address article aside b bdi bdo blockquote button cite code data dd del dfn div dl
  dt em fieldset figcaption figure footer form h1 h2 h3 h4 h5 h6 header hgroup i input ins kbd label
  legend li main mark menu nav ol output p pre q s samp search section select small span strong sub
  summary sup textarea time u ul var`.split(/\s+/);

const mathTags = "mfrac mmultiscripts mover mroot mrow msqrt msub msubsup msup mtable munder munderover".split(" ");

function formula(tag, depth) {
  return depth === 0 ? "<mn>2</mn>" : inside(tag, formula(tag, depth - 1).repeat(2));
}

export function run() {
  const all = [
    ...textTags.map(tag => inside(tag, `a${inside(tag, "b")}`)),
    ...mathTags.map(tag => inside("math", formula(tag, 2))),
    "<ruby>a<rt>b</rt></ruby>",
    "<table><caption>a<tr><th>b<td>c</table>",
  ].join(" ");

  handWritten.forEach(({ name: design, rules, minimum }) => {
    for (const element of draw(rules, 200, all + inside("figcaption", all)).querySelectorAll("*")) {
      const size = parseFloat(getComputedStyle(element).fontSize);
      const name = `${element.parentElement.localName} > ${element.localName}`;
      check(size >= minimum, `In design ${design}, ${name} is ${size}, under the minimum`);
    }
  });
}
