<!doctype html>
<html lang="en">
<head>
  <meta charset="utf-8">
  <meta name="viewport" content="width=device-width, initial-scale=1">
  <title>One Cut, Four Windows</title>
  <meta name="description" content="Make six cuts in folded red paper, and see each choice play out in four households before the Lunar New Year.">
  <link rel="icon" href="/icon.svg">
  %SCRIPTS%
  %STYLES%
</head>
<body></body>
</html>
