<!doctype html>
<html lang="en">
<head>
  <meta charset="utf-8">
  <meta name="viewport" content="width=device-width, initial-scale=1">
  <meta name="description" content="Compare a dairy's written valve sequence with its programmed one, by where liquid could flow.">
  <link rel="icon" href="/icon.svg">
  <title>Valve Sequences Compared</title>
  %SCRIPTS%
  %STYLES%
</head>
<body></body>
</html>
