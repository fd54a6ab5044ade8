<!doctype html>
<html lang="en">
<head>
  <meta charset="utf-8">
  <meta name="viewport" content="width=device-width, initial-scale=1">
  <title>Everyone Gets a Dance</title>
  <meta name="description" content="A partner rotation calculator for dance classes: who meets whom, and who sits out.">
  <link rel="icon" href="favicon.svg" type="image/svg+xml">
  %SCRIPTS%
  %STYLES%
</head>
<body></body>
</html>
