WATER SHUTTLE PLAN: Hale Farm
Estimated steady flow: 462 gpm
This takes it that:
  Hale Farm (dump): stores water
  Mill Pond (source): stores none
  Otter Creek (source): stores water
Limited by: the number of tankers
Call first: Elk Run Tanker 9, for 187 gpm more

Tanker 1: 3000 gallons from Mill Pond
    1:00  Farm Lane to Four Corners
    1:50  Mill Road to Mill Pond (28000 lb on a bridge for 36000)
    1:00  pull in and out
    3:00  fill
    3:20  Ridge Road to Four Corners
    1:00  Farm Lane to Hale Farm
    0:40  pull in and out
    1:30  dump
   13:20  ROUND TRIP

Tanker 2: 1800 gallons from Mill Pond
    1:00  Farm Lane to Four Corners
    1:50  Mill Road to Mill Pond (19000 lb on a bridge for 36000)
    2:50  wait in line
    1:00  pull in and out
    1:48  fill
    1:50  Mill Road to Four Corners (34030 lb on a bridge for 36000)
    1:00  Farm Lane to Hale Farm
    0:11  wait in line
    0:40  pull in and out
    1:12  dump
   13:21  ROUND TRIP

Engine 3: 1000 gallons from Otter Creek
    2:30  Creek Road to Otter Creek (20000 lb on a bridge for 30000)
    0:45  pull in and out
    2:00  fill
    2:30  Creek Road to Hale Farm (28350 lb on a bridge for 30000)
    0:02  wait in line
    0:40  pull in and out
    1:20  dump
    9:47  ROUND TRIP

ONCE Elk Run Tanker 9 ARRIVES: 649 gpm

Tanker 1: 3000 gallons from Mill Pond
    1:00  Farm Lane to Four Corners
    1:50  Mill Road to Mill Pond (28000 lb on a bridge for 36000)
    1:00  pull in and out
    3:00  fill
    3:20  Ridge Road to Four Corners
    1:00  Farm Lane to Hale Farm
    0:40  pull in and out
    1:30  dump
   13:20  ROUND TRIP

Tanker 2: 1800 gallons from Mill Pond
    1:00  Farm Lane to Four Corners
    1:50  Mill Road to Mill Pond (19000 lb on a bridge for 36000)
    2:53  wait in line
    1:00  pull in and out
    1:48  fill
    1:50  Mill Road to Four Corners (34030 lb on a bridge for 36000)
    1:00  Farm Lane to Hale Farm
    0:08  wait in line
    0:40  pull in and out
    1:12  dump
   13:21  ROUND TRIP

Engine 3: 1000 gallons from Otter Creek
    2:30  Creek Road to Otter Creek (20000 lb on a bridge for 30000)
    0:45  pull in and out
    2:00  fill
    2:30  Creek Road to Hale Farm (28350 lb on a bridge for 30000)
    0:02  wait in line
    0:40  pull in and out
    1:20  dump
    9:47  ROUND TRIP

Elk Run Tanker 9: 2500 gallons from Mill Pond
    1:00  Farm Lane to Four Corners
    1:50  Mill Road to Mill Pond (26000 lb on a bridge for 36000)
    0:45  wait in line
    1:00  pull in and out
    2:30  fill
    3:20  Ridge Road to Four Corners
    1:00  Farm Lane to Hale Farm
    0:40  pull in and out
    1:15  dump
   13:20  ROUND TRIP
