// Holds the ruler's marks and the preview's tints to the headings that the preview really draws.
import { cases } from "../helpers/designs.js";
import { app, inApp, openApp, save, showPreview, until } from "../helpers/driving.js";
import { box } from "../helpers/measuring.js";
import { check } from "../helpers/verdict.js";

const headlines = [
  "Accessibility Recommendations for Small Teams",
  "Troubleshooting Your Connection",
  "Council Approves New Plan for the Old Waterfront",
  "Self-Documenting Code, Twenty-Five Years On",
  "“Unprecedented,” Says the Environmental Report",
  "Internationalization (and Why It’s Difficult)",
  "Getting\u00a0Started with Input/Output",
  "What COVID-19 Taught Us in 2020–2021",
  "Wait--Is It Really -40 Outside?",
  "Efficient Offices — a Fifty-Fifty Affair",
  "Mis\u00adunder\u00adstand\u00adings  and   Counterarguments",
  // These are kerned beside most of their spaces.
  "A Way To A Year At A Time, A Town At A Turn",
  "A Tax A Day: Y A W A Y A T A V A Y A W A",
];

const faces = [...new Set(cases.map(({ design }) => design.heading_face))];
const steep = { narrow: { width: 320, base: 17, ratio: 1.2 }, widest_column: 560 };

function isDrawnBadly(heading, mostLines) {
  const lineHeight = parseFloat(app.getComputedStyle(heading).lineHeight);
  const text = [...heading.childNodes].find(node => node.nodeType === Node.TEXT_NODE);
  const isBroken = ({ 0: word, index }) => {
    const range = app.document.createRange();
    range.setStart(text, index);
    range.setEnd(text, index + word.length);
    const tops = [...range.getClientRects()].map(piece => piece.top);
    return Math.max(...tops) - Math.min(...tops) > lineHeight / 2;
  };

  return Math.round(box(heading).height / lineHeight) > mostLines
    || [...text.data.matchAll(/[^ \u00ad–—-]+[–—-]?/g)].some(word => isBroken(withoutSoftHyphen(word, text)));
}

// The hyphen that's drawn at a line's end counts as part of the next character's box.
function withoutSoftHyphen({ 0: word, index }, text) {
  return text.data[index - 1] === "\u00ad" ? { 0: word.slice(1), index: index + 1 } : { 0: word, index };
}

// For each heading, whether it's drawn badly in a column this many times as wide as the real one.
function drawnBadly(mostLines, stretch) {
  const [article] = inApp("article");
  const { width } = article.style;
  article.style.width = `${parseFloat(width) * stretch}px`;
  const verdicts = inApp(".block p[role=heading]").map(heading => isDrawnBadly(heading, mostLines));
  article.style.width = width;
  return verdicts;
}

const marks = () => inApp(".misfit .mark").map(mark => mark.ariaLabel.match(/\d+/g).map(Number));

const seen = new Set();

// A line that's within 1% of the column's width may go either way.
async function compareAt(where, width, mostLines) {
  await showPreview(width);
  const [surely, maybe] = [1.01, 0.99].map(stretch => drawnBadly(mostLines, stretch));
  const tinted = inApp(".block").map(block => block.classList.contains("misfit"));
  tinted.forEach((isTinted, i) => {
    seen.add(isTinted);
    check(isTinted ? maybe[i] : !surely[i], `${where} at ${width} px, heading ${i}'s tint is ${isTinted}`);
  });

  const isMarked = marks().some(([from, to = from]) => from <= width && width <= to);
  check(isMarked === tinted.includes(true), `${where} at ${width} px, the ruler's mark is ${isMarked}`);
}

export async function run() {
  await openApp();
  save("article", ["#", "###"].flatMap(level => headlines.map(text => `${level} ${text}`)).join("\n\n"));
  for (const [i, heading_face] of faces.entries()) {
    const heading_lines = 1 + i % 4;
    save("design", { ...steep, heading_face, limits: { heading_lines } });
    for (let width = 320; width <= 1440; width += width < 600 ? 14 : 84) {
      await compareAt(`In ${heading_face}`, width, heading_lines);
    }
  }

  // With one heading, each mark's ends are its own.
  save("design", steep);
  for (const text of headlines) {
    save("article", `# ${text}`);
    await until(() => inApp(".block").length === 1 && inApp(".block p")[0].textContent === text, text);
    const ends = marks().flat().flatMap(end => [end - 1, end, end + 1]);
    for (const width of [320, 768, 1440, ...ends].filter(it => 320 <= it && it <= 1440)) {
      await compareAt(`For "${text}"`, width, 4);
    }
  }

  check(seen.size === 2, "Every heading fitted, or none did");
}
