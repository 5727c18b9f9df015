# North manifold

           V1               V5    P1          V7
[ TK-1 ]---X----+-----------X----(>)--->--+---X---[ JETTY ]
   |            |                         |
   X V2         |                         |
   |            |           V6    P2      |   V8
   +------------|------+----X----(>)--->--+---X---[ RAIL ]
                |      |                  |
           V3   |      |                  X V9
[ TK-2 ]---X----+      |                  |
   |                   |                  v
   |       V4          |                  |
   +-------X-----------+              [ SLOPS ]
