// Counts what was compared, and what was wrong.
const mistakes = [];
let checked = 0;

export function check(isRight, complaint) {
  checked += 1;
  if (!isRight) mistakes.push(complaint);
}

// in_chromium.sh looks for the verdict's line.
export function report(name) {
  const verdict = `${name}: ${mistakes.length} of ${checked} comparisons failed`;
  document.body.textContent = ["", verdict, ...mistakes.slice(0, 40), ""].join("\n");
}
