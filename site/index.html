<!doctype html>
<html lang="en">
<head>
  <meta charset="utf-8">
  <meta name="viewport" content="width=device-width, initial-scale=1">
  <title>Drive, Charge or Refuel</title>
  <meta name="description" content="Compare what two cars cost to own, and find where the cheaper one changes.">
  %SCRIPTS%
  %STYLES%
</head>
<body></body>
</html>
