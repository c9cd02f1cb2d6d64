<!doctype html>
<html lang="en">
<head>
  <meta charset="utf-8">
  <meta name="viewport" content="width=device-width, initial-scale=1">
  <title>While the Scaffold Stands</title>
  <meta name="description" content="Plan five years of cathedral repairs, where each price depends on the scaffold that's already paid for.">
  <link rel="icon" href="./icon.svg">
  %SCRIPTS%
  %STYLES%
</head>
<body></body>
</html>
