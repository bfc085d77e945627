<!doctype html>
<html lang="en">
<head>
  <meta charset="utf-8">
  <meta name="viewport" content="width=device-width, initial-scale=1">
  <meta name="description" content="Turn, mirror and restack the floors of a tower until every tenant can walk to the street.">
  <meta name="theme-color" content="#0e1030">
  <link rel="icon" href="/icon.svg">
  <title>The Twisting Tower</title>
  %SCRIPTS%
  %STYLES%
</head>
<body></body>
</html>
