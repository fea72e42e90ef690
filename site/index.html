<!doctype html>
<html lang="en">
<head>
  <meta charset="utf-8">
  <meta name="viewport" content="width=device-width, initial-scale=1">
  <title>The Sea Slug’s Frill</title>
  <meta name="description" content="Fill a rippling band of numbers by one multiplication rule, and uncover the sliced polygon behind it.">
  <meta name="theme-color" content="#06121f">
  <link rel="icon" href="icon.svg">
  %SCRIPTS%
  %STYLES%
</head>
<body></body>
</html>
