        CORNER CAFE
Receipt 41        6 Jan 09:30
-----------------------------
2 x Large oat milk       8.40
  latte
  + Extra shot           0.60
Bun                      1.50
VOID Bun                -1.50
Coupon Large oat        -1.00
  milk latte
Tax 8%                   0.64
TOTAL                    8.64
Cash                    10.00
         Thank you

      *** REPRINT ***
        CORNER CAFE
Receipt 41        6 Jan 09:30
-----------------------------
2 x Large oat milk       8.40
  latte
  + Extra shot           0.60
Bun                      1.50
VOID Bun                -1.50
Coupon Large oat        -1.00
  milk latte
Tax 8%                   0.64
TOTAL                    8.64
Cash                    10.00
         Thank you

        CORNER CAFE
Receipt 42        6 Jan 09:34
     -- TRAINING MODE --
Tea                      2.00
TOTAL                    2.00
         Thank you

        CORNER CAFE
Receipt 43        6 Jan 09:41
-----------------------------
Tea                      2.00
B#n                      1.5?
TOTAL                    3.50
         Thank you
