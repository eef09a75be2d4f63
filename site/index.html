<!doctype html>
<html lang="en">
<head>
  <meta charset="utf-8">
  <meta name="viewport" content="width=device-width, initial-scale=1">
  <title>Cut the Tuning Plate</title>
  <meta name="description" content="Trim an old radio's tuning plate until every station is on its mark.">
  <meta name="theme-color" content="#15100c">
  <link rel="icon" href="/icon.svg">
  %SCRIPTS%
  %STYLES%
</head>
<body></body>
</html>
