Ann: passes the daily check, fails the rolling check
  Window 2027-01-04 06:45 to 2027-01-05 06:45 (UTC+01:00)
    Too little rest: 495 min, where 600 are required
    line 2      480  2027-01-04 15:00 to 2027-01-04 23:00
    line 3      445  2027-01-04 23:20 to 2027-01-05 06:45
    all duty    925
    rest 1      495  2027-01-04 06:45 to 2027-01-04 15:00
    all rest    495  in 1 piece
    short gaps   20

Bo: passes the daily check, fails the rolling check
  Window 2027-01-03 21:00 to 2027-01-04 21:00 (UTC+01:00)
    Too little rest: 540 min, where 600 are required
    line 4    900  2027-01-04 06:00 to 2027-01-04 21:00
    all duty  900
    rest 1    540  2027-01-03 21:00 to 2027-01-04 06:00
    all rest  540  in 1 piece

Cy: passes the daily check, fails the rolling check
  Window 2027-01-03 20:00 to 2027-01-04 20:00 (UTC+01:00)
    Longest rest too short: 240 min, where 360 are required
    Too many pieces: 480 min in the longest 2, where 600 are required
    line 5    240  2027-01-04 00:00 to 2027-01-04 04:00
    line 6    240  2027-01-04 08:00 to 2027-01-04 12:00
    line 7    240  2027-01-04 16:00 to 2027-01-04 20:00
    all duty  720
    rest 1    240  2027-01-03 20:00 to 2027-01-04 00:00
    rest 2    240  2027-01-04 04:00 to 2027-01-04 08:00
    rest 3    240  2027-01-04 12:00 to 2027-01-04 16:00
    all rest  720  in 3 pieces

5 rosters: 3 judged differently, 1 failing both, 1 passing both
