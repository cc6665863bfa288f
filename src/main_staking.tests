// Staking tables, with round stations, offsets and listed stations.
// The tables in this file are the owner's examples.
import server/scenarios { CommandResult, run_command }
import ./main { run_to, with_tool }

test "an interval puts rows at round stations" with scenarios {
  expected = """
    length 106.588171

        station           x          y    heading    curvature
    1234.500000    0.000000   0.000000   0.000000  3.33345e-03
    1240.000000    5.499668   0.052090   1.102758  3.66538e-03
    1260.000000   25.457700   1.249483   5.994543  4.87240e-03
    1280.000000   45.200674   4.382370  12.269475  6.07942e-03
    1300.000000   64.413206   9.885385  19.927554  7.28645e-03
    1320.000000   82.617640  18.117573  28.968779  8.49347e-03
    1340.000000   99.162720  29.304969  39.393150  9.70049e-03
    1341.088171  100.000000  30.000000  40.000000  9.76616e-03

    """
  with_tool(() => {
    expect run_to("100 30 40", "--station 1234.5 --interval 20")
      == CommandResult { stdout: expected }
    expect run_to("100 30 40", "--interval 20").stdout.lines()[2].words().first() == "station"
  })
}

test "each round station has a row for each offset" with scenarios {
  expected = """
    length 170.218169

        station     offset              x               y     heading     curvature
    2480.000000   5.400000  512338.278091  4181205.574340  200.000000   5.90131e-03
    2480.000000   0.000000  512340.125000  4181200.500000  200.000000   6.09555e-03
    2480.000000  -3.600000  512341.356273  4181197.117107  200.000000   6.23232e-03
    2500.000000   5.400000  512319.375145  4181197.475728  206.095254   4.43390e-03
    2500.000000   0.000000  512321.750415  4181192.626182  206.095254   4.54267e-03
    2500.000000  -3.600000  512323.333928  4181189.393152  206.095254   4.61819e-03
    2550.000000   5.400000  512275.826722  4181171.581595  213.548187   6.58112e-04
    2550.000000   0.000000  512278.810968  4181167.081120  213.548187   6.60459e-04
    2550.000000  -3.600000  512280.800465  4181164.080803  213.548187   6.62033e-04
    2600.000000   5.400000  512234.025624  4181144.800209  209.879404  -3.27879e-03
    2600.000000   0.000000  512236.715775  4181140.118000  209.879404  -3.22175e-03
    2600.000000  -3.600000  512238.509209  4181136.996527  209.879404  -3.18481e-03
    2650.000000   5.400000  512189.554977  4181125.520454  195.088907  -7.38735e-03
    2650.000000   0.000000  512190.960691  4181120.306630  195.088907  -7.10396e-03
    2650.000000  -3.600000  512191.897835  4181116.830747  195.088907  -6.92682e-03
    2650.218169   5.400000  512189.352377  4181125.465999  195.000000  -7.40567e-03
    2650.218169   0.000000  512190.750000  4181120.250000  195.000000  -7.12090e-03
    2650.218169  -3.600000  512191.681749  4181116.772667  195.000000  -6.94292e-03

    """
  ends = "--start 512340.125 4181200.5 200 --end 512190.75 4181120.25 195"
  options =
    "--max-curvature 0.01 --tolerance 0.001 --station 2480 --interval 50 --offsets 5.4,0,-3.6"
  with_tool(() => {
    expect run_command("{ends} {options}") == CommandResult { stdout: expected }
  })
}

test "a staking table's ties go away from zero, and a multiple that prints as an end is left out"
    with scenarios {
  expected = """
    length 40.000000

       station     offset           x          y     heading    curvature
    -20.000000  -0.000001   10.000000  -0.000001  180.000000  0.00000e+00
    -20.000000   2.000000   10.000000   2.000000  180.000000  0.00000e+00
      0.000000  -0.000001  -10.000000  -0.000001  180.000000  0.00000e+00
      0.000000   2.000000  -10.000000   2.000000  180.000000  0.00000e+00
     20.000000  -0.000001  -30.000000  -0.000001  180.000000  0.00000e+00
     20.000000   2.000000  -30.000000   2.000000  180.000000  0.00000e+00

    """
  ends = "--start 10 0 180 --end -30.0000004 0 180"
  options = "--max-curvature 0 --tolerance 0.001 --station -20 --interval 20 --offsets -0.0000005,2"
  with_tool(() => {
    expect run_command("{ends} {options}") == CommandResult { stdout: expected }
  })
}

test "offsets go with evenly spaced rows too, and an inner edge may be above the limit"
    with scenarios {
  expected = """
    length 157.079633

      distance      offset           x            y    heading    curvature
      0.000000   -3.600000    0.000000     3.600000   0.000000  1.03734e-02
      0.000000    2.400000    0.000000    -2.400000   0.000000  9.76563e-03
      0.000000  250.000000    0.000000  -250.000000   0.000000  2.85714e-03
     78.539816   -3.600000   68.165094    31.834906  45.000000  1.03734e-02
     78.539816    2.400000   72.407734    27.592266  45.000000  9.76563e-03
     78.539816  250.000000  247.487373  -147.487373  45.000000  2.85714e-03
    157.079633   -3.600000   96.400000   100.000000  90.000000  1.03734e-02
    157.079633    2.400000  102.400000   100.000000  90.000000  9.76563e-03
    157.079633  250.000000  350.000000   100.000000  90.000000  2.85714e-03

    """
  ends = "--start 0 0 0 --end 100 100 90"
  options = "--max-curvature 0.01 --tolerance 0.001 --points 3 --offsets -3.6,2.4,250"
  with_tool(() => {
    expect run_command("{ends} {options}") == CommandResult { stdout: expected }
  })
}

test "a finer tolerance gets the table that a tie would have refused" with scenarios {
  expected = """
    length 72.5519746

      distance      offset            x            y     heading    curvature
     0.0000000  20.0000000  -17.3205081   -9.9999995  -60.000000  1.83013e-02
    18.1379936  20.0000000    2.6794919  -29.9999995  -30.000000  1.83013e-02
    36.2759873  20.0000000   30.0000000  -37.3205076    0.000000  1.83013e-02
    54.4139809  20.0000000   57.3205081  -29.9999995   30.000000  1.83013e-02
    72.5519746  20.0000000   77.3205081   -9.9999995   60.000000  1.83013e-02

    """
  ends = "--start 0 0.0000005 -60 --end 60 0.0000005 60"
  options = "--max-curvature 1 --tolerance 1e-7 --points 5 --offsets 20"
  with_tool(() => {
    expect run_command("{ends} {options}") == CommandResult { stdout: expected }
  })
}

test "a listed station has its row among the round ones" with scenarios {
  expected = """
    length 106.588171

        station           x          y    heading    curvature
    1234.500000    0.000000   0.000000   0.000000  3.33345e-03
    1240.000000    5.499668   0.052090   1.102758  3.66538e-03
    1260.000000   25.457700   1.249483   5.994543  4.87240e-03
    1263.420000   28.855818   1.635367   6.969520  5.07880e-03
    1280.000000   45.200674   4.382370  12.269475  6.07942e-03
    1300.000000   64.413206   9.885385  19.927554  7.28645e-03
    1311.750000   75.268293  14.372795  25.071675  7.99557e-03
    1320.000000   82.617640  18.117573  28.968779  8.49347e-03
    1340.000000   99.162720  29.304969  39.393150  9.70049e-03
    1341.088171  100.000000  30.000000  40.000000  9.76616e-03

    """
  with_tool(() => {
    expect run_to("100 30 40", "--station 1234.5 --interval 20 --at 1311.75,1263.42")
      == CommandResult { stdout: expected }
  })
}

test "a listed station has a row for each offset" with scenarios {
  expected = """
    length 232.793773

       station     offset              x               y    heading     curvature
    -40.250000   3.600000  512349.205729  4123456.071275  78.500000  -4.99255e-03
    -40.250000  -3.600000  512342.150271  4123457.506725  78.500000  -4.81931e-03
    -12.500000   3.600000  512356.392851  4123482.369240  71.045595  -4.54565e-03
    -12.500000  -3.600000  512349.583254  4123484.707913  71.045595  -4.40159e-03
      0.000000   3.600000  512360.707582  4123493.889312  67.912105  -4.34481e-03
      0.000000  -3.600000  512354.036004  4123496.596718  67.912105  -4.21301e-03
    100.000000   3.600000  512414.020223  4123576.399728  47.860710  -2.74829e-03
    100.000000  -3.600000  512408.681309  4123581.230462  47.860710  -2.69496e-03
    150.005000   3.600000  512449.468300  4123611.031100  41.178805  -1.95671e-03
    150.005000  -3.600000  512444.727740  4123616.450242  41.178805  -1.92952e-03
    192.543773   3.600000  512482.292058  4123637.686393  37.250000  -1.28682e-03
    192.543773  -3.600000  512477.933942  4123643.417607  37.250000  -1.27501e-03

    """
  ends = "--start 512345.678 4123456.789 78.5 --end 512480.113 4123640.552 37.25"
  options = "--station -40.25 --interval 100 --offsets 3.6,-3.6 --at -12.5,150.005"
  with_tool(() => {
    expect run_command("{ends} --max-curvature 0.02 --tolerance 0.001 {options}")
      == CommandResult { stdout: expected }
  })
}

test "a listed station that prints as an end is shown by that end's row" with scenarios {
  expected = """
    length 106.588171

        station           x          y    heading    curvature
    1234.500000    0.000000   0.000000   0.000000  3.33345e-03
    1250.000000   15.491572   0.437764   3.375757  4.26889e-03
    1300.000000   64.413206   9.885385  19.927554  7.28645e-03
    1341.088170   99.999999  29.999999  39.999999  9.76616e-03
    1341.088171  100.000000  30.000000  40.000000  9.76616e-03

    """
  options = "--station 1234.5 --interval 50 --at 1341.088171,1234.4999996,1341.08817"
  with_tool(() => {
    expect run_to("100 30 40", options) == CommandResult { stdout: expected }
  })
}

test "a listed station that's a tie goes away from zero" with scenarios {
  expected = """
    length 30.000000

      station          x         y   heading    curvature
     0.000000   0.000000  0.000000  0.000000  0.00000e+00
    12.345679  12.345679  0.000000  0.000000  0.00000e+00
    20.000000  20.000000  0.000000  0.000000  0.00000e+00
    30.000000  30.000000  0.000000  0.000000  0.00000e+00

    """
  with_tool(() => {
    expect run_to("30 0 0", "--interval 20 --at 12.3456785", limit: "0")
      == CommandResult { stdout: expected }
  })
}

test "listing a round station doesn't show it twice, or change its row" with scenarios {
  (options, at) = ("--station 1234.5 --interval 20", each("1260", "1260.0000004", "1259.9999995"))
  with_tool(() => {
    expect run_to("100 30 40", "{options} --at {at}") == run_to("100 30 40", options)
  })
}

test "beside an inflection that row is still the round station's, until the two print apart"
    with scenarios {
  expected = """
    length 100.000001

       station           x         y   heading     curvature
      0.000000    0.000000  0.000000  0.000000   6.00000e-06
     50.000000   50.000000  0.005000  0.008594   3.60000e-14
    100.000000   99.999999  0.010000  0.000000  -6.00000e-06
    100.000001  100.000000  0.010000  0.000000  -6.00000e-06

    """
  options = "--interval 50 --at 50.0000004"
  with_tool(() => {
    expect run_to("100 0.01 0", options) == CommandResult { stdout: expected }

    apart = run_to("100 0.01 0", options, tolerance: "1e-7").stdout
    expect apart.lines()[4..6].map(line => line.words().list()).map(row => "{row[0]} {row[4]}")
      == ["50.0000000 3.60000e-14", "50.0000004 -1.20000e-14"]
  })
}

test "a listed station that's the inflection to 400 places has all of its digits" with scenarios {
  expected = """
    length 105.293348

       station           x          y    heading     curvature
      0.000000    0.000000   0.000000   0.000000   1.65948e-02
     50.000000   47.601445  13.881154  24.965302   8.34261e-04
     52.646674   50.000000  15.000000  25.028557  1.70300e-404
    100.000000   94.712954  29.775435   4.779962  -1.49263e-02
    105.293348  100.000000  30.000000   0.000000  -1.65948e-02

    """
  at = "52.646674178037100822815438705689655300326023879895783198999504270289087373873149"
    + "412746432247402598077988751435155731546077778839656956415845940847888830172121540"
    + "195313078693511130013487602079433423843896994948282873532270652061438106446301026"
    + "285952480323519044736389911462654799303158883455389024305066328969188319250599098"
    + "2680397646846571626833944607040416602281477619596120355008314240348014088958015"
  with_tool(() => {
    expect run_to("100 30 0", "--interval 50 --at {at}") == CommandResult { stdout: expected }
  })
}
