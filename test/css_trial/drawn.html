<!doctype html>
<body>
<script src="cases.js"></script>
<script src="measuring.js"></script>
<script src="examples.js"></script>
<script src="generated.js"></script>
<script src="every_tag.js"></script>
<script src="rows.js"></script>
<script>
  tryExamples();
  tryGeneratedArticles();
  tryEveryTag();
  tryRows();
  report();
</script>
