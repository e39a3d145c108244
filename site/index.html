<!doctype html>
<html lang="en">
<head>
  <meta charset="utf-8">
  <meta name="viewport" content="width=device-width, initial-scale=1">
  <title>The Dessert Sheet Typo</title>
  <meta name="description" content="Feed trial orders into a bakery’s locked spreadsheet, and track down its one mistyped formula.">
  <link rel="icon" href="doughnut.svg">
  %SCRIPTS%
  %STYLES%
</head>
<body></body>
</html>
