<!doctype html>
<meta charset="utf-8">
<body>
<iframe id="app" src="/" width="1600" height="900"></iframe>
<script src="cases.js"></script>
<script src="measuring.js"></script>
<script src="driving.js"></script>
<script src="fit.js"></script>
<script>
  onload = () => tryHeadlines().catch(error => check(false, error.stack)).then(report);
</script>
