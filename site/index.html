<!doctype html>
<html lang="en">
<head>
  <meta charset="utf-8">
  <meta name="viewport" content="width=device-width, initial-scale=1">
  <title>Blankets at the Picnic</title>
  <meta name="description" content="Overlap picnic blankets so that every guest sits on exactly the blankets of their clubs, before the rain arrives.">
  <link rel="icon" href="icon.svg">
  %SCRIPTS%
  %STYLES%
</head>
<body></body>
</html>
