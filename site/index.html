<!doctype html>
<html lang="en">
<head>
  <meta charset="utf-8">
  <meta name="viewport" content="width=device-width, initial-scale=1">
  <title>Multimeter Fault Hunt</title>
  <meta name="description" content="Probe a dead trailer lighting circuit with a simulated meter, and see which of your measurements narrowed down the fault.">
  %SCRIPTS%
  %STYLES%
</head>
<body></body>
</html>
