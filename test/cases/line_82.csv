name,latitude,longitude,height
P1,-42.00483,146.13563,300
P2,-42.00491,146.13622,305
P3,-42.00499,146.13681,310
P4,-42.00507,146.13741,315
P5,-42.00515,146.138,320
P6,-42.00523,146.1386,325
P7,-42.00531,146.13919,330
P8,-42.00539,146.13978,335
P9,-42.00547,146.14038,340
P10,-42.00555,146.14097,345
P11,-42.00563,146.14156,350
P12,-42.00571,146.14216,355
P13,-42.0058,146.14275,360
P14,-42.00588,146.14335,365
P15,-42.00596,146.14394,370
P16,-42.00604,146.14453,375
P17,-42.00612,146.14513,380
P18,-42.0062,146.14572,385
P19,-42.00628,146.14631,390
P20,-42.00636,146.14691,395
P21,-42.00644,146.1475,400
P22,-42.00652,146.1481,405
P23,-42.0066,146.14869,410
P24,-42.00668,146.14928,415
P25,-42.00676,146.14988,420
P26,-42.00684,146.15047,425
P27,-42.00692,146.15106,430
P28,-42.007,146.15166,435
P29,-42.00708,146.15225,440
P30,-42.00716,146.15285,445
P31,-42.00724,146.15344,450
P32,-42.00732,146.15403,455
P33,-42.00741,146.15463,460
P34,-42.00749,146.15522,465
P35,-42.00757,146.15581,470
P36,-42.00765,146.15641,475
P37,-42.00773,146.157,480
P38,-42.00781,146.1576,485
P39,-42.00789,146.15819,490
P40,-42.00797,146.15878,495
P41,-42.00805,146.15938,500
P42,-42.00813,146.15997,505
P43,-42.00821,146.16057,510
P44,-42.00829,146.16116,515
P45,-42.00837,146.16175,520
P46,-42.00845,146.16235,525
P47,-42.00853,146.16294,530
P48,-42.00861,146.16353,535
P49,-42.00869,146.16413,540
P50,-42.00877,146.16472,545
P51,-42.00885,146.16532,550
P52,-42.00893,146.16591,555
P53,-42.00901,146.1665,560
P54,-42.0091,146.1671,565
P55,-42.00918,146.16769,570
P56,-42.00926,146.16828,575
P57,-42.00934,146.16888,580
P58,-42.00942,146.16947,585
P59,-42.0095,146.17007,590
P60,-42.00958,146.17066,595
P61,-42.00966,146.17125,600
P62,-42.00974,146.17185,605
P63,-42.00982,146.17244,610
P64,-42.0099,146.17303,615
P65,-42.00998,146.17363,620
P66,-42.01006,146.17422,625
P67,-42.01014,146.17482,630
P68,-42.01022,146.17541,635
P69,-42.0103,146.176,640
P70,-42.01038,146.1766,645
P71,-42.01046,146.17719,650
P72,-42.01054,146.17778,655
P73,-42.01062,146.17838,660
P74,-42.01071,146.17897,665
P75,-42.01079,146.17957,670
P76,-42.01087,146.18016,675
P77,-42.01095,146.18075,680
P78,-42.01103,146.18135,685
P79,-42.01111,146.18194,690
P80,-42.01119,146.18253,695
P81,-42.01127,146.18313,700
P82,-42.01135,146.18372,705
