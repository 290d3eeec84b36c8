ul { margin: 0; padding: 0; list-style: none; }
li { margin: 0; }
.farewells b { font-weight: 600; }
