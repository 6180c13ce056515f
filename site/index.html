<!doctype html>
<html lang="en">
<head>
  <meta charset="utf-8">
  <meta name="viewport" content="width=device-width, initial-scale=1">
  <meta name="description" content="Throw sticks into a climbing kiln, and see at dawn what the heat and the ash have made of the pots.">
  <meta name="theme-color" content="#100d0e">
  <title>Stoking the Hill Kiln</title>
  %SCRIPTS%
  %STYLES%
</head>
<body></body>
</html>
