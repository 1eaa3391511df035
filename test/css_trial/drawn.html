<!doctype html>
<body>
<script src="cases.js"></script>
<script src="measuring.js"></script>
<script src="examples.js"></script>
<script src="generated.js"></script>
<script>
  tryExamples();
  tryGeneratedArticles();

  const verdict = `${mistakes.length} of ${checked} lengths differ`;
  document.body.textContent = ["", verdict, ...mistakes.slice(0, 40), ""].join("\n");
</script>
