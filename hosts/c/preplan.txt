WATER SHUTTLE PLAN: Hale Farm
Estimated steady flow: 462 gpm
This takes it that:
  Hale Farm (dump): stores water
  Mill Pond (source): stores none
  Otter Creek (source): stores water
Limited by: the number of tankers
Call first: Elk Run Tanker 9, for 187 gpm more

Tanker 1: 3000 gallons from Mill Pond
    1:00  Farm Lane to Four Corners
    1:50  Mill Road to Mill Pond (28000 lb on a bridge for 36000)
    1:00  pull in and out
    3:00  fill
    3:20  Ridge Road to Four Corners
    1:00  Farm Lane to Hale Farm
    0:40  pull in and out
    1:30  dump
   13:20  ROUND TRIP

Tanker 2: 1800 gallons from Mill Pond
    1:00  Farm Lane to Four Corners
    1:50  Mill Road to Mill Pond (19000 lb on a bridge for 36000)
    2:50  wait in line
    1:00  pull in and out
    1:48  fill
    1:50  Mill Road to Four Corners (34030 lb on a bridge for 36000)
    1:00  Farm Lane to Hale Farm
    0:11  wait in line
    0:40  pull in and out
    1:12  dump
   13:21  ROUND TRIP

Engine 3: 1000 gallons from Otter Creek
    2:30  Creek Road to Otter Creek (20000 lb on a bridge for 30000)
    0:45  pull in and out
    2:00  fill
    2:30  Creek Road to Hale Farm (28350 lb on a bridge for 30000)
    0:02  wait in line
    0:40  pull in and out
    1:20  dump
    9:47  ROUND TRIP

ONCE Elk Run Tanker 9 ARRIVES: 649 gpm

Tanker 1: 3000 gallons from Mill Pond
    1:00  Farm Lane to Four Corners
    1:50  Mill Road to Mill Pond (28000 lb on a bridge for 36000)
    1:00  pull in and out
    3:00  fill
    3:20  Ridge Road to Four Corners
    1:00  Farm Lane to Hale Farm
    0:40  pull in and out
    1:30  dump
   13:20  ROUND TRIP

Tanker 2: 1800 gallons from Mill Pond
    1:00  Farm Lane to Four Corners
    1:50  Mill Road to Mill Pond (19000 lb on a bridge for 36000)
    2:53  wait in line
    1:00  pull in and out
    1:48  fill
    1:50  Mill Road to Four Corners (34030 lb on a bridge for 36000)
    1:00  Farm Lane to Hale Farm
    0:08  wait in line
    0:40  pull in and out
    1:12  dump
   13:21  ROUND TRIP

Engine 3: 1000 gallons from Otter Creek
    2:30  Creek Road to Otter Creek (20000 lb on a bridge for 30000)
    0:45  pull in and out
    2:00  fill
    2:30  Creek Road to Hale Farm (28350 lb on a bridge for 30000)
    0:02  wait in line
    0:40  pull in and out
    1:20  dump
    9:47  ROUND TRIP

Elk Run Tanker 9: 2500 gallons from Mill Pond
    1:00  Farm Lane to Four Corners
    1:50  Mill Road to Mill Pond (26000 lb on a bridge for 36000)
    0:45  wait in line
    1:00  pull in and out
    2:30  fill
    3:20  Ridge Road to Four Corners
    1:00  Farm Lane to Hale Farm
    0:40  pull in and out
    1:15  dump
   13:20  ROUND TRIP

RESPONSE: Hale Farm, 750 gpm for 120 minutes
The need is met 17:20 after the call.
Limited by: the number of tankers
Times are in minutes and seconds.

CALL NOW, to arrive at:
   14:30  Weston Tanker 5
   17:20  Elk Run Tanker 9

CAN'T GET THERE:
  North Hill Tanker 7

STAGES, as steady estimates that don't count the first loads:
    7:00  102 gpm, with 1 there and 1 hauling
    9:00  462 gpm, with 3 there and 3 hauling
   14:30  585 gpm, with 4 there and 4 hauling
   17:20  772 gpm, with 5 there and 5 hauling

DIRECTIONS IN

Tanker 1: from our station
    4:00  turn out
    4:00  Main Street to Four Corners
    1:00  Farm Lane to Hale Farm
    9:00  ARRIVAL

Tanker 2: from our station
    4:00  turn out
    4:00  Main Street to Four Corners
    1:00  Farm Lane to Hale Farm
    9:00  ARRIVAL

Engine 3: from our station
    2:00  turn out
    4:00  Main Street to Four Corners
    1:00  Farm Lane to Hale Farm
    7:00  ARRIVAL

Weston Tanker 5: from Weston
    5:00  turn out
    7:00  Weston Road to Otter Creek
    2:30  Creek Road to Hale Farm (27438 lb on a bridge for 30000)
   14:30  ARRIVAL

Elk Run Tanker 9: from Elk Run
    5:00  turn out
    8:00  Elk Run Road to Mill Pond
    3:20  Ridge Road to Four Corners
    1:00  Farm Lane to Hale Farm
   17:20  ARRIVAL

Ashby Tanker 4: from Ashby (not called)
    4:00  turn out
   16:00  Ashby Pike to Four Corners
    1:00  Farm Lane to Hale Farm
   21:00  ARRIVAL

TRIPS OF THE LAST STAGE: 772 gpm

Tanker 1: 3000 gallons from Mill Pond
    1:00  Farm Lane to Four Corners
    1:50  Mill Road to Mill Pond (28000 lb on a bridge for 36000)
    1:00  pull in and out
    3:00  fill
    3:20  Ridge Road to Four Corners
    1:00  Farm Lane to Hale Farm
    0:40  pull in and out
    1:30  dump
   13:20  ROUND TRIP

Tanker 2: 1800 gallons from Mill Pond
    1:00  Farm Lane to Four Corners
    1:50  Mill Road to Mill Pond (19000 lb on a bridge for 36000)
    3:00  wait in line
    1:00  pull in and out
    1:48  fill
    1:50  Mill Road to Four Corners (34030 lb on a bridge for 36000)
    1:00  Farm Lane to Hale Farm
    0:01  wait in line
    0:40  pull in and out
    1:12  dump
   13:21  ROUND TRIP

Engine 3: 1000 gallons from Otter Creek
    2:30  Creek Road to Otter Creek (20000 lb on a bridge for 30000)
    0:11  wait in line
    0:45  pull in and out
    2:00  fill
    2:30  Creek Road to Hale Farm (28350 lb on a bridge for 30000)
    0:04  wait in line
    0:40  pull in and out
    1:20  dump
   10:00  ROUND TRIP

Weston Tanker 5: 1250 gallons from Otter Creek
    2:30  Creek Road to Otter Creek (17000 lb on a bridge for 30000)
    0:45  pull in and out
    2:30  fill
    2:30  Creek Road to Hale Farm (27438 lb on a bridge for 30000)
    0:01  wait in line
    0:40  pull in and out
    1:03  dump
    9:59  ROUND TRIP

Elk Run Tanker 9: 2500 gallons from Mill Pond
    1:00  Farm Lane to Four Corners
    1:50  Mill Road to Mill Pond (26000 lb on a bridge for 36000)
    0:45  wait in line
    1:00  pull in and out
    2:30  fill
    3:20  Ridge Road to Four Corners
    1:00  Farm Lane to Hale Farm
    0:40  pull in and out
    1:15  dump
   13:20  ROUND TRIP
