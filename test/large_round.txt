Large: -5 °C outside. Rooms start at 16 °C and are comfortable at 20 °C.

Room  Floor  Comfortable after      °C at 120 min
0/0A      0  31 min → 43 min        27.3 → 25.3
0/0B      0  33 min → 43 min        26.9 → 25.4
0/1A      1  33 min → 45 min        27.0 → 25.1
0/1B      1  36 min → 45 min        26.5 → 25.2
0/2A      2  only 16.0 °C → 47 min  16.0 → 24.9
0/2B      2  39 min → 46 min        26.0 → 24.9
0/3A      3  39 min → 49 min        26.0 → 24.6
0/3B      3  45 min → 49 min        25.1 → 24.6
0/4A      4  46 min → 43 min        24.9 → 25.4
0/4B      4  57 min → 42 min        23.7 → 25.6
0/5A      5  64 min → 46 min        23.1 → 25.1
0/5B      5  88 min → 44 min        21.3 → 25.2
0/6A      6  only 19.6 °C → 49 min  19.6 → 24.7
0/6B      6  only 17.4 °C → 47 min  17.4 → 24.9
1/0A      0  32 min → 45 min        27.2 → 25.2
1/0B      0  34 min → 44 min        26.8 → 25.3
1/1A      1  34 min → 47 min        26.8 → 24.9
1/1B      1  37 min → 46 min        26.3 → 25.0
1/2A      2  37 min → 49 min        26.3 → 24.6
1/2B      2  42 min → 48 min        25.6 → 24.7
1/3A      3  42 min → 43 min        25.5 → 25.4
1/3B      3  50 min → 42 min        24.5 → 25.6
1/4A      4  52 min → 46 min        24.3 → 25.1
1/4B      4  66 min → 44 min        22.9 → 25.3
1/5A      5  75 min → 49 min        22.2 → 24.6
1/5B      5  112 min → 48 min       20.3 → 24.8
1/6A      6  only 18.4 °C → 45 min  18.4 → 25.1
1/6B      6  only 16.2 °C → 44 min  16.2 → 25.3
2/0A      0  33 min → 46 min        27.1 → 25.0
2/0B      0  35 min → 46 min        26.6 → 25.1
2/1A      1  34 min → 49 min        26.8 → 24.7
2/1B      1  only 14.7 °C → 48 min  14.7 → 24.8
2/2A      2  37 min → 43 min        26.3 → 25.5
2/2B      2  42 min                 25.6
2/3A      3  43 min → 46 min        25.5 → 25.1
2/3B      3  50 min → 44 min        24.5 → 25.3
2/4A      4  52 min → 49 min        24.3 → 24.6
2/4B      4  66 min → 48 min        22.9 → 24.8
2/5A      5  75 min → 46 min        22.2 → 25.1
2/5B      5  110 min → 44 min       20.3 → 25.3
2/6A      6  only 18.5 °C → 47 min  18.5 → 24.9
2/6B      6  only 16.3 °C → 45 min  16.3 → 25.2

Radiator  Notch  Litres an hour  Water arrives (min:s)
0/0A      8 → 4  464.0 → 121.7   0:20 → 0:24
0/0B      8 → 5  464.0 → 188.0   0:20 → 0:24
0/1A      8 → 4  335.6 → 112.3   0:24 → 0:28
0/1B      8 → 5  335.6 → 173.5   0:24 → 0:28
0/2A      2 → 4  15.5 → 103.7    0:30 → 0:32
0/2B      8 → 5  258.6 → 160.3   0:30 → 0:32
0/3A      8 → 4  171.9 → 94.3    0:36
0/3B      8 → 5  171.9 → 145.8   0:36
0/4A      8 → 5  110.2 → 129.9   0:46 → 0:41
0/4B      8 → 6  110.2 → 210.2   0:46 → 0:41
0/5A      8 → 5  63.7 → 114.9    1:01 → 0:46
0/5B      8 → 6  63.7 → 185.8    1:01 → 0:46
0/6A      8 → 5  31.3 → 101.7    1:28 → 0:53
0/6B      8 → 6  31.3 → 164.5    1:28 → 0:53
1/0A      8 → 4  430.7 → 118.0   0:38 → 0:44
1/0B      8 → 5  430.7 → 182.4   0:38 → 0:44
1/1A      8 → 4  300.8 → 107.6   0:42 → 0:48
1/1B      8 → 5  300.8 → 166.3   0:42 → 0:48
1/2A      8 → 4  210.3 → 97.7    0:48 → 0:52
1/2B      8 → 5  210.3 → 151.0   0:48 → 0:52
1/3A      8 → 5  139.8 → 133.0   0:56
1/3B      8 → 6  139.8 → 215.1   0:56
1/4A      8 → 5  89.6 → 116.4    1:08 → 1:01
1/4B      8 → 6  89.6 → 188.3    1:08 → 1:01
1/5A      8 → 5  51.8 → 98.6     1:26 → 1:06
1/5B      8 → 6  51.8 → 159.5    1:26 → 1:06
1/6A      8 → 6  25.5 → 121.2    1:59 → 1:12
1/6B      8 → 7  25.5 → 198.2    1:59 → 1:12
2/0A      8 → 4  402.6 → 112.5   0:58 → 1:04
2/0B      8 → 5  402.6 → 173.9   0:58 → 1:04
2/1A      8 → 4  307.1 → 100.8   1:03 → 1:08
2/1B      2 → 5  18.4 → 155.8    1:03 → 1:08
2/2A      8 → 5  214.7 → 137.5   1:09 → 1:12
2/2B      8 → 6  214.7 → 222.4   1:09 → 1:12
2/3A      8 → 5  142.8 → 118.8   1:17 → 1:16
2/3B      8 → 6  142.8 → 192.1   1:17 → 1:16
2/4A      8 → 5  91.5 → 99.9     1:28 → 1:21
2/4B      8 → 6  91.5 → 161.5    1:28 → 1:21
2/5A      8 → 6  52.9 → 120.5    1:46 → 1:26
2/5B      8 → 7  52.9 → 197.2    1:46 → 1:26
2/6A      8 → 7  26.0 → 113.7    2:18 → 1:32
2/6B      8      26.0 → 189.4    2:18 → 1:32

Slowest room today: 2/1B, only 14.7 °C.
Slowest room once balanced: 0/3A, 49 min.
Recommended: tighten 39 valves and open 2 valves, as shown under Notch.

Visit  Room  Notch  Slowest room then   May stop
    1  2/1B  2 → 5  0/2A, only 16.0 °C  yes
    2  0/2A  2 → 4  1/6B, only 16.2 °C  yes
    3  0/0A  8 → 4  2/6B, only 16.3 °C  yes
    4  1/0A  8 → 4  2/6B, only 16.5 °C  yes
    5  0/0B  8 → 5  2/6B, only 16.7 °C  yes
    6  0/1A  8 → 4  2/6B, only 16.7 °C  yes
    7  2/0A  8 → 4  1/6B, only 17.3 °C  yes
    8  1/0B  8 → 5  2/6B, only 17.5 °C  yes
    9  1/1A  8 → 4  2/6B, only 17.6 °C  yes
   10  2/1A  8 → 4  2/6B, only 18.4 °C  yes
   11  2/0B  8 → 5  1/6B, only 18.7 °C  yes
   12  0/1B  8 → 5  1/6B, only 18.9 °C  yes
   13  1/1B  8 → 5  2/6B, only 19.2 °C  yes
   14  1/2A  8 → 4  2/6B, only 19.2 °C  yes
   15  2/2A  8 → 5  2/6B, only 19.9 °C  yes
   16  0/2B  8 → 5  2/6B, 119 min       yes
   17  0/3A  8 → 4  2/6B, 118 min       yes
   18  1/2B  8 → 5  2/6B, 116 min       yes
   19  1/3A  8 → 5  2/6B, 115 min       yes
   20  2/2B  8 → 6  2/6B, 101 min       yes
   21  2/3A  8 → 5  2/6B, 86 min        yes
   22  0/3B  8 → 5  2/6B, 86 min        yes
   23  0/4A  8 → 5  2/6B, 85 min        yes
   24  1/3B  8 → 6  2/6B, 85 min        yes
   25  2/3B  8 → 6  2/6B, 75 min        yes
   26  1/4A  8 → 5  2/6B, 75 min        yes
   27  2/4A  8 → 5  2/6B, 66 min        yes
   28  0/4B  8 → 6  2/6B, 65 min        yes
   29  0/5A  8 → 5  2/6B, 65 min        yes
   30  1/4B  8 → 6  2/6B, 65 min        yes
   31  2/4B  8 → 6  2/6B, 58 min        yes
   32  1/5A  8 → 5  1/5A, 59 min        yes
   33  2/5A  8 → 6  1/5A, 59 min        yes
   34  0/5B  8 → 6  1/5A, 59 min        yes
   35  2/5B  8 → 7  1/5A, 59 min        yes
   36  1/5B  8 → 6  1/5A, 52 min        yes
   37  0/6A  8 → 5  0/6A, 60 min        yes
   38  2/6A  8 → 7  0/6A, 60 min        yes
   39  1/6A  8 → 6  0/6A, 60 min        yes
   40  0/6B  8 → 6  1/5A, 51 min        yes
   41  1/6B  8 → 7  0/3A, 49 min        yes
