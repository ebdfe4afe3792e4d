record 1 (BANERJI): bad digit at offset 18
record 2 (CENTRAL): the result has too many digits for its field
Nothing was changed. Mending those records, and running again.
ALVAREZ +1001.00 earns +45.04
BANERJI -250.00 earns -49.75
CENTRAL +987654321098765432109.99 earns +2469135802746913580.27
Posting the month.
record 1 (BANERJI), step 1: bad sign at offset 38
Nothing was changed, so running again won't pay anyone twice.
ALVAREZ earned +3.83, and now has +1002.33
BANERJI earned -4.09, and now has -254.09
CENTRAL earned +209707424342888550.65, and now has +987864028523108320650.65
The month's total interest is +209707424342888550.39
