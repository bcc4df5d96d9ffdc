<!doctype html>
<html lang="en">
<head>
  <meta charset="utf-8">
  <meta name="viewport" content="width=device-width, initial-scale=1">
  <title>Turbine Blade Set Board</title>
  <meta name="description" content="Keeps turbine blades in balanced sets of three, and finds the least disruptive regrouping when one is damaged or delayed.">
  <link rel="icon" href="/icon.svg">
  %SCRIPTS%
  %STYLES%
</head>
<body></body>
</html>
