<!doctype html>
<meta charset="utf-8">
<body>
<iframe id="app" src="/" width="1600" height="900"></iframe>
<script src="measuring.js"></script>
<script src="driving.js"></script>
<script src="generated.js"></script>
<script src="paste.js"></script>
<script>
  onload = () => tryPastes().catch(error => check(false, error.stack)).then(report);
</script>
