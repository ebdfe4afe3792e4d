record 1 (BANERJI): bad digit at offset 18
record 2 (CENTRAL): the result has too many digits for its field
Nothing was changed. Mending those records, and running again.
ALVAREZ +1001.00 earns +45.04
BANERJI -250.00 earns -49.75
CENTRAL +987654321098765432109.99 earns +2469135802746913580.27
