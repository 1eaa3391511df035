<!doctype html>
<body>
<script src="cases.js"></script>
<script>
  // These are in the order of the roles, and of the lengths that cases.stet gives for each.
  const tags = ["h1", "h2", "h3", "h4", "h5", "h6", "p", "figcaption"];
  const properties = ["fontSize", "lineHeight", "marginTop", "marginBottom"];
  const mistakes = [];
  let checked = 0;

  function compare(what, found, expected) {
    checked += 1;
    // A computed style has six digits.
    if (!(Math.abs(found - expected) < 0.002)) mistakes.push(`${what} is ${found}, not ${expected}`);
  }

  cases.forEach(({ rules, samples }, number) => {
    const frame = document.body.appendChild(document.createElement("iframe"));
    const page = frame.contentDocument;
    const blocks = tags.map(tag => `<${tag}></${tag}>`).join("");
    page.write(`<!doctype html><style>body { margin: 0 } ${rules}</style><div class="article">${blocks}</div>`);
    page.close();

    for (const { width, column, styles } of samples) {
      frame.style = `width: ${width}px; height: 9000px`;
      frame.getBoundingClientRect();
      const where = `In design ${number} at ${width} px,`;
      compare(`${where} the column`, page.querySelector("p").clientWidth, column);
      tags.forEach((tag, role) => {
        const computed = getComputedStyle(page.querySelector(tag));
        properties.forEach((name, i) => compare(`${where} ${tag}'s ${name}`, parseFloat(computed[name]), styles[role][i]));
      });
    }
  });

  const verdict = `${mistakes.length} of ${checked} lengths differ`;
  document.body.textContent = ["", verdict, ...mistakes.slice(0, 20), ""].join("\n");
</script>
