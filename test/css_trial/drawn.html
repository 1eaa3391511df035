<!doctype html>
<body>
<script src="cases.js"></script>
<script src="measuring.js"></script>
<script src="examples.js"></script>
<script>
  tryExamples();

  const verdict = `${mistakes.length} of ${checked} lengths differ`;
  document.body.textContent = ["", verdict, ...mistakes.slice(0, 40), ""].join("\n");
</script>
