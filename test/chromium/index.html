<!doctype html>
<meta charset="utf-8">
<body>
<script type="module">
  // Runs the check that the address names after its "?", and then shows the verdict.
  import { check, report } from "./helpers/verdict.js";

  const name = location.search.slice(1);
  import(`./checks/${name}.js`)
    .then(({ run }) => run())
    .catch(error => check(false, error.stack))
    .then(() => report(name));
</script>
