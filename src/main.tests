import server/scenarios { CommandResult, run_command }

const gentle = "rate 12\nband pass 0 2 -3 1\nband stop 4 6 none -10\n"
const lowpass = "rate 48000\nband pass 0 8000 -0.1 0.1\nband stop 12000 24000 none -60\n"
const draft = "rate 48000\nband pass 0 5000 -0.25 0.25\nband stop 8500 24000 none -80\n"
const deep_stopband = "rate 48000\nband pass 0 6000 -3 3\nband stop 8000 24000 none -80\n"
const narrow_tilt = "rate 48000\nband tilt 3500 4000 -6.1:-9.1 -5.9:-8.9\n"

const draft_report = """
  PASS: the mask is met by 44 taps of 14 bits

  Margins (Hz, dB)
  band  from     to  lowest  highest  margin
  pass     0   5000   -0.25     0.25  0.0469  ok
  stop  8500  24000    none      -80  0.2755  ok

  Tightest frequencies (Hz, dB)
  band  frequency      gain  margin
  pass     4501.7    0.2031  0.0469
  pass     5000.0   -0.1747  0.0752
  pass     1235.1   -0.1716  0.0784
  stop    11397.2  -80.2755  0.2755
  stop     8500.0  -80.5785  0.5784
  stop    13331.5  -81.0145  1.0144

  Coefficients (multiply each by 2^-14)
     4    17    41    68    79    51   -23  -116
  -168  -117    50   261   374   254  -117  -577
  -817  -528   412  1817  3230  4115  4115  3230
  1817   412  -528  -817  -577  -117   254   374
   261    50  -117  -168  -116   -23    51    79
    68    41    17     4

  """

const five_tap_report = """
  PASS: the mask is met by 5 taps of 5 bits

  Margins (Hz, dB)
  band   from     to  lowest  highest  margin
  pass      0   3000      -1        1  0.4465  ok
  stop  15000  24000    none      -26  4.1029  ok

  Tightest frequencies (Hz, dB)
  band  frequency      gain   margin
  pass     3000.0   -0.5534   0.4465
  pass        0.0    0.2673   0.7327
  stop    24000.0  -30.1030   4.1029
  stop    15000.0  -34.0554   8.0554
  stop    17575.2  -39.6454  13.6454

  Coefficients (multiply each by 2^-5)
  3  8  11  8  3

  """

fn with_tool(scene: fn()) {
  scenarios.run(main, autostart: false, files: [("gentle.mask", gentle)], scene)
}

fn expect_result(mask: Str, options: Str, expected: CommandResult) {
  with_tool(() => { expect run_command("- {options}", input: mask) == expected })
}

fn expect_pass(mask: Str, options: Str, report: Str, stderr: Str = "") {
  expect_result(mask, options, CommandResult { stdout: report, stderr })
}

fn expect_fail(mask: Str, options: Str, report: Str, stderr: Str) {
  expect_result(mask, options, CommandResult { exit_code: 1, stdout: report, stderr })
}

fn expect_refusal(bands: Str, message: Str, options: Str = "") {
  expect_result("rate 48000\n{bands}", options, refused(message))
}

fn refused(message: Str) -> CommandResult {
  CommandResult { exit_code: 2, stderr: "maskfit: {message}\n" }
}

fn warning(gain: Str, frequency: Str, hold: Str) -> Text {
  "maskfit: warning: the gain is {gain} dB at {frequency} Hz, where no band applies. "
    + "The hold is {hold} dB.\n"
}

fn too_few_taps(limit: Int) -> Text {
  "maskfit: found no fit up to length {limit}. "
    + "None fits before rounding either, so raise --max-taps.\n"
}

fn too_few_bits(limit: Int, unrounded_length: Int) -> Text {
  "maskfit: found no fit up to length {limit}. "
    + "Length {unrounded_length} fits before rounding, so raise --bits, or else --max-taps.\n"
}

// ---- The command line and the exit codes ----

test "a mask that's met exits with 0, from a file or from standard input" with scenarios {
  with_tool(() => {
    result = run_command("gentle.mask --bits 4")
    expect result.exit_code == 0 and result.stderr == ""
    expect result.stdout.starts_with("PASS: the mask is met by 3 taps of 4 bits\n")
    expect run_command("- --bits 4", input: gentle) == result
  })
}

test "a mask that isn't met exits with 1, and says what to raise" with scenarios {
  with_tool(() => {
    short = run_command("gentle.mask --max-taps 2")
    expect short.exit_code == 1 and short.stdout.starts_with("FAIL")
    expect short.stderr.ends_with("None fits before rounding either, so raise --max-taps.\n")
  })
}

test "other bad input exits with 2" with scenarios {
  with_tool(() => {
    expect run_command("missing") == refused("\"missing\": no such file or folder")
    expect run_command("-", input: gentle + "rate 8")
      == refused("line 4: the sample rate is given twice")
    expect run_command("-", input: gentle + "band far 5 7 none -20")
      == refused("band far ends above half the sample rate")
    expect run_command("gentle.mask --bits 1").exit_code == 2
    expect run_command("gentle.mask --bits 54").exit_code == 2
    expect run_command("gentle.mask --max-taps 0").exit_code == 2
  })
}

test "with no options, the word has 16 bits" with scenarios {
  report = """
    PASS: the mask is met by 33 taps of 16 bits

    Margins (Hz, dB)
    band   from     to  lowest  highest  margin
    pass      0   8000    -0.1      0.1  0.0011  ok
    stop  12000  24000    none      -60  0.1009  ok

    Tightest frequencies (Hz, dB)
    band  frequency      gain  margin
    pass     4801.1    0.0988  0.0011
    pass     3227.3   -0.0987  0.0012
    pass     7477.3    0.0979  0.0020
    stop    15505.7  -60.1010  0.1009
    stop    19664.8  -60.1052  0.1051
    stop    12312.5  -60.1180  0.1179

    Coefficients (multiply each by 2^-16)
       32   -138  -392   -305    326    771    76  -1218
    -1086   1129  2645    202  -4387  -4045  5764  19790
    26480  19790  5764  -4045  -4387    202  2645   1129
    -1086  -1218    76    771    326   -305  -392   -138
       32

    """

  expect_pass(lowpass, "", report)
}

test "the help describes slopes" with scenarios {
  with_tool(() => {
    help = run_command("--help").stdout
    expect help.contains("`A:B`") and help.contains("`A:B:log`")
  })
}

test "the help describes --unity" with scenarios {
  with_tool(() => {
    expect run_command("--help").stdout.contains("--unity       make the gain at 0 Hz exactly 0 dB")
  })
}

// ---- Line ends ----

test "a lone carriage return ends a comment, so the band after it is judged" with scenarios {
  mask = "rate 48000\nband pass 0 8000 -0.1 0.1 # flat\rband stop 12000 24000 none -60"
  with_tool(() => {
    result = run_command("-", input: mask)
    expect result.stdout.starts_with("PASS: the mask is met by 33 taps of 16 bits\n")
    expect result == run_command("-", input: mask.replace("\r", "\n"))
  })
}

test "carriage returns can end some of a mask's lines, or all of them" with scenarios {
  mask = each(
    "rate 48000\nband pass 0 3000 -1 1 # flat\rband stop 15000 24000 none -26\n",
    "# draft\rrate 48000\r\rband pass 0 3000 -1 1\rband stop 15000 24000 none -26\r",
  )

  expect_pass(mask, "--bits 5 --max-taps 5", five_tap_report)
}

test "a band after a lone carriage return can contradict another" with scenarios {
  expect_refusal(
    "band pass 0 8000 -1 1 # flat\rband cap 4000 24000 none -40\n",
    "the mask leaves no room from 4000 to 8000 Hz: band pass needs at least -1 dB, "
      + "and band cap allows at most -40 dB",
  )
}

test "a refusal counts lines by every kind of line end" with scenarios {
  mask = "rate 48000\r\n# draft\r\rband pass 0 8000 -1 1\nband stop 12000 24000 none\r\n"
  message = "line 5: expected `rate HZ` or `band NAME FROM TO LOWEST HIGHEST`"
  expect_result(mask, "", refused(message))
}

// ---- Masks that are refused ----

test "a contradiction is refused with both bands named, and nothing is published" with scenarios {
  with_tool(() => {
    expect run_command("-", input: gentle + "band notch 1 3 none -20") == refused(
      "the mask leaves no room from 1 to 2 Hz: band pass needs at least -3 dB, "
        + "and band notch allows at most -20 dB"
    )
  })
}

test "a passband and a stopband that share an edge are refused at that frequency" with scenarios {
  expect_refusal(
    "band pass 0 8000 -1 1\nband stop 8000 24000 none -40\n",
    "the mask leaves no room at 8000 Hz: band pass needs at least -1 dB, "
      + "and band stop allows at most -40 dB",
  )
}

test "a band that reaches past half the sample rate is refused" with scenarios {
  mask = "rate 44100\nband pass 0 8000 -0.1 0.1\nband stop 12000 24000 none -60\n"
  expect_result(mask, "", refused("band stop ends above half the sample rate"))
}

test "a slope that clashes is refused at its worst, with both limits there" with scenarios {
  expect_refusal(
    "band need 1000 16000 -20:0:log 6\nband cap 1000 16000 none -15:1\n",
    "the mask leaves no room at 6762.6 Hz: band need needs at least -6.2121 dB, "
      + "and band cap allows at most -8.8532 dB",
  )
}

test "a slope that clashes with a flat limit is refused in the same form" with scenarios {
  expect_refusal(
    "band pass 0 9000 -10 1\nband skirt 8000 12000 none 0:-40\n",
    "the mask leaves no room at 9000.0 Hz: band pass needs at least -10.0000 dB, "
      + "and band skirt allows at most -10.0000 dB",
  )
}

test "a log slope from 0 Hz is refused" with scenarios {
  expect_refusal(
    "band tilt 0 8000 -1:-7:log 1\n",
    "line 2: a `log` slope needs a band that starts above 0 Hz",
  )
}

test "a slope at a single frequency is refused" with scenarios {
  expect_refusal(
    "band pass 0 8000 -1 1\nband tone 12000 12000 none -20:-30\n",
    "line 3: a slope needs a band whose edges differ",
  )
}

// ---- Slopes ----

test "a report shows slopes, and the nearer limit at each tightest frequency" with scenarios {
  mask = """
    rate 48000
    band pass 0 4000 -0.5 0.25
    band skirt 8000 20000 -2.5:-11.5 -0.5:-9
    band top 20000 24000 none -10:-11.5
    """

  report = """
    PASS: the mask is met by 3 taps of 5 bits

    Margins (Hz, dB)
    band    from     to      lowest    highest  margin
    pass       0   4000        -0.5       0.25  0.0522  ok
    skirt   8000  20000  -2.5:-11.5    -0.5:-9  0.6964  ok
    top    20000  24000        none  -10:-11.5  0.4506  ok

    Tightest frequencies (Hz, dB)
    band   frequency      gain     limit  margin
    pass      4000.0   -0.4477   -0.5000  0.0522
    pass         0.0    0.0000    0.2500  0.2500
    skirt     8000.0   -1.8035   -2.5000  0.6964
    skirt    12500.0   -4.4301   -3.6875  0.7426
    skirt    19578.1  -10.1424  -11.1836  1.0411
    top      20000.0  -10.4506  -10.0000  0.4506
    top      24000.0  -12.0412  -11.5000  0.5411

    Coefficients (multiply each by 2^-4)
    3  10  3

    """

  expect_pass(mask, "--bits 5", report)
}

test "a report shows log slopes" with scenarios {
  mask = """
    rate 48000
    band pass 0 2000 -0.25 0.25
    band tilt 8000 20000 -2.25:-10.75:log 0.25:-8.25:log
    """

  report = """
    PASS: the mask is met by 3 taps of 5 bits

    Margins (Hz, dB)
    band  from     to            lowest         highest  margin
    pass     0   2000             -0.25            0.25  0.1382  ok
    tilt  8000  20000  -2.25:-10.75:log  0.25:-8.25:log  0.2993  ok

    Tightest frequencies (Hz, dB)
    band  frequency      gain     limit  margin
    pass     2000.0   -0.1117   -0.2500  0.1382
    tilt    20000.0  -10.4506  -10.7500  0.2993
    tilt     8000.0   -1.8035   -2.2500  0.4464
    tilt    12808.6   -4.6512   -4.1162  0.5349

    Coefficients (multiply each by 2^-4)
    3  10  3

    """

  expect_pass(mask, "--bits 5", report)
}

test "a slope that isn't met shows which limit is missed at each edge" with scenarios {
  mask = "rate 8000\nband tilt 100 3400 0.25:-1 0.75:-0.5\n"
  report = """
    FAIL: the mask is not met by 1 tap of 2 bits

    Margins (Hz, dB)
    band  from    to   lowest    highest   margin
    tilt   100  3400  0.25:-1  0.75:-0.5  -0.5000  FAIL

    Tightest frequencies (Hz, dB)
    band  frequency    gain    limit   margin
    tilt    3400.00  0.0000  -0.5000  -0.5000
    tilt     100.00  0.0000   0.2500  -0.2500

    Coefficients (multiply each by 2^0)
    1

    """

  expect_fail(mask, "--bits 2 --max-taps 1", report, too_few_taps(1))
}

test "slopes with equal ends give the report of flat limits" with scenarios {
  mask = "rate 48000\nband pass 0 5000 -0.25:-0.25 0.25\nband stop 8500 24000 none -80:-80:log\n"
  expect_pass(mask, "--bits 14", draft_report)
}

// ---- A steady level, with --unity ----

test "--unity makes the coefficients add up to one, where they otherwise wouldn't" with scenarios {
  mask = "rate 48000\nband pass 0 3000 -1 1\nband stop 15000 24000 none -26\n"
  unity = """
    PASS: the mask is met by 5 taps of 5 bits

    Margins (Hz, dB)
    band   from     to  lowest  highest  margin
    pass      0   3000      -1        1  0.1523  ok
    stop  15000  24000    none      -26  1.6042  ok

    Tightest frequencies (Hz, dB)
    band  frequency      gain  margin
    pass     3000.0   -0.8476  0.1523
    stop    17575.2  -27.6042  1.6042

    Coefficients (multiply each by 2^-5)
    3  8  10  8  3

    """

  expect_pass(mask, "--bits 5 --max-taps 5 --unity", unity)
  expect_pass(mask, "--bits 5 --max-taps 5", five_tap_report)
}

test "--unity works under a slope, and takes no value" with scenarios {
  mask = "rate 48000\nband tilt 0 12000 -1:-5 1:-2.5\nband stop 21000 24000 none -10\n"
  report = """
    PASS: the mask is met by 3 taps of 5 bits

    Margins (Hz, dB)
    band   from     to  lowest  highest  margin
    tilt      0  12000   -1:-5   1:-2.5  0.2413  ok
    stop  21000  24000    none      -10  1.1020  ok

    Tightest frequencies (Hz, dB)
    band  frequency      gain     limit  margin
    tilt     5179.7   -0.7521   -0.5107  0.2413
    tilt    12000.0   -4.0824   -5.0000  0.9176
    stop    21000.0  -11.1021  -10.0000  1.1020

    Coefficients (multiply each by 2^-4)
    3  10  3

    """

  with_tool(() => {
    expect run_command("--unity - --bits 5 --max-taps 3", input: mask)
      == CommandResult { stdout: report }
    expect run_command("--unity=1 -", input: mask).exit_code == 2
  })
}

test "--unity holds where no band covers 0 Hz" with scenarios {
  mask = "rate 48000\nband pass 1000 6000 -1 0.5\nband stop 20000 24000 none -15\n"
  report = """
    PASS: the mask is met by 5 taps of 5 bits

    Margins (Hz, dB)
    band   from     to  lowest  highest  margin
    pass   1000   6000      -1      0.5  0.5001  ok
    stop  20000  24000    none      -15  2.7554  ok

    Tightest frequencies (Hz, dB)
    band  frequency      gain  margin
    pass     1000.0   -0.0002  0.5001
    stop    20000.0  -17.7555  2.7554

    Coefficients (multiply each by 2^-4)
    -1  4  10  4  -1

    """

  expect_pass(mask, "--bits 5 --max-taps 5 --unity", report)
}

test "with --unity, a filter that fails adds up to one too" with scenarios {
  report = """
    FAIL: the mask is not met by 20 taps of 12 bits

    Margins (Hz, dB)
    band   from     to  lowest  highest    margin
    pass      0   8000    -0.1      0.1   -0.5197  FAIL
    stop  12000  24000    none      -60  -15.5443  FAIL

    Tightest frequencies (Hz, dB)
    band  frequency      gain    margin
    pass     8000.0   -0.6196   -0.5197
    pass     3898.4   -0.5791   -0.4792
    pass     6687.5    0.5512   -0.4512
    stop    14184.4  -44.4558  -15.5443
    stop    18309.4  -44.7126  -15.2875
    stop    12628.1  -44.7401  -15.2600

    Coefficients (multiply each by 2^-12)
    -43   -47    41  158  113  -147  -324   -8
    796  1509  1509  796   -8  -324  -147  113
    158    41   -47  -43

    """

  expect_fail(lowpass, "--unity --bits 12 --max-taps 20", report, too_few_taps(20))
}

test "--unity is refused for the first band that leaves no room around 0 dB" with scenarios {
  (bands, name) = each(
    ("band pass 8000 24000 -1 1\nband rumble 0 2000 none -40\nband hum 0 100 none -60", "rumble"),
    ("band pass 0 8000 -1 1\nband cap 0 24000 none 0\nband stop 12000 24000 none -40", "cap"),
    ("band shelf 0 8000 0:-6 1:-4\nband stop 12000 24000 none -40", "shelf"),
  )

  message = "--unity needs room around 0 dB at 0 Hz, and band {name} leaves none"
  expect_refusal(bands, message, options: "--unity")
}

test "a mask that's refused without --unity gets the same message with it" with scenarios {
  bands = each(
    "band stop 12000 24000 none -40",
    "band stop 0 24000 none -40",
    "band stop 0 100 none -40\nband pass 50 8000 -1 1",
    "band stop 0 100 none -40\nband pass 8000 25000 -1 1",
    "band stop 0 100 none -40\nband pass",
  )

  with_tool(() => {
    usual = run_command("-", input: "rate 48000\n{bands}")
    expect usual.exit_code == 2 and run_command("- --unity", input: "rate 48000\n{bands}") == usual
  })
}

// ---- The length limit ----

test "a limit of the length that the default finds gives the same report" with scenarios {
  expect_pass(draft, each("--bits 14", "--bits 14 --max-taps 44"), draft_report)
}

test "a highpass is found at its own length in a short word" with scenarios {
  mask = "rate 2\nband stop 0 0.463 none -50\nband pass 0.672 1 -0.5 0.5\n"
  report = """
    PASS: the mask is met by 27 taps of 8 bits

    Margins (Hz, dB)
    band   from     to  lowest  highest  margin
    stop      0  0.463    none      -50  0.9733  ok
    pass  0.672      1    -0.5      0.5  0.0171  ok

    Tightest frequencies (Hz, dB)
    band  frequency      gain  margin
    stop    0.43842  -50.9733  0.9733
    stop    0.37711  -53.8027  3.8027
    stop    0.24726  -55.0513  5.0513
    pass    0.91352   -0.4829  0.0171
    pass    0.77034   -0.3520  0.1479
    pass    0.67200   -0.3419  0.1581

    Coefficients (multiply each by 2^-8)
    -1    3  -3  -1    5  -2   -7  10
     2  -18  13  25  -75  98  -75  25
    13  -18   2  10   -7  -2    5  -1
    -3    3  -1

    """

  expect_pass(mask, "--bits 8 --max-taps 27", report)
}

test "a filter is found though its end zeros reach far past the limit" with scenarios {
  mask = "rate 48000\nband stop 0 10500 none -35\nband pass 15500 24000 -0.05 0.05\n"
  report = """
    PASS: the mask is met by 27 taps of 8 bits

    Margins (Hz, dB)
    band   from     to  lowest  highest  margin
    stop      0  10500    none      -35  1.0170  ok
    pass  15500  24000   -0.05     0.05  0.0021  ok

    Tightest frequencies (Hz, dB)
    band  frequency      gain  margin
    stop     8638.9  -36.0171  1.0170
    stop     6590.3  -36.2144  1.2144
    stop     3777.8  -38.6177  3.6177
    pass    15500.0    0.0479  0.0021
    pass    18465.3    0.0436  0.0063
    pass    24000.0    0.0339  0.0161

    Coefficients (multiply each by 2^-8)
     -1  -1    2  2   -4   -3    7  4
    -12  -4   25  5  -81  123  -81  5
     25  -4  -12  4    7   -3   -4  2
      2  -1   -1

    """

  expect_pass(mask, "--bits 8 --max-taps 33", report)
}

test "a long filter is found at its own length" with scenarios {
  mask = "rate 48000\nband pass 0 2500 -1 1\nband stop 4500 24000 none -95\n"
  report = """
    PASS: the mask is met by 108 taps of 16 bits

    Margins (Hz, dB)
    band  from     to  lowest  highest  margin
    pass     0   2500      -1        1  0.8493  ok
    stop  4500  24000    none      -95  0.8428  ok

    Tightest frequencies (Hz, dB)
    band  frequency      gain  margin
    pass      503.5    0.1506  0.8493
    pass     1461.8    0.1438  0.8561
    pass     1993.1   -0.0792  0.9208
    stop     4500.0  -95.8428  0.8428
    stop    16666.7  -96.2368  1.2367
    stop    14942.7  -96.3845  1.3845

    Coefficients (multiply each by 2^-17)
       -1     -3     -7    -14    -25    -41    -62    -87
     -114   -139   -157   -162   -148   -111    -49     35
      133    232    315    363    359    291    156    -36
     -263   -490   -675   -774   -750   -583   -274    147
      623   1075   1412   1547   1413    980    267   -650
    -1643  -2542  -3157  -3304  -2834  -1661    218   2714
     5647   8765  11772  14363  16264  17270  17270  16264
    14363  11772   8765   5647   2714    218  -1661  -2834
    -3304  -3157  -2542  -1643   -650    267    980   1413
     1547   1412   1075    623    147   -274   -583   -750
     -774   -675   -490   -263    -36    156    291    359
      363    315    232    133     35    -49   -111   -148
     -162   -157   -139   -114    -87    -62    -41    -25
      -14     -7     -3     -1

    """

  expect_pass(mask, "--bits 16 --max-taps 108", report)
}

// ---- What a FAIL prints ----

test "one tap under the default's length fails, with the closest attempt" with scenarios {
  report = """
    FAIL: the mask is not met by 43 taps of 14 bits

    Margins (Hz, dB)
    band  from     to  lowest  highest   margin
    pass     0   5000   -0.25     0.25  -0.0570  FAIL
    stop  8500  24000    none      -80  -1.7323  FAIL

    Tightest frequencies (Hz, dB)
    band  frequency      gain   margin
    pass     3291.2   -0.3069  -0.0570
    pass     5000.0   -0.2836  -0.0337
    pass     4476.9    0.1517   0.0983
    stop    24000.0  -78.2678  -1.7323
    stop    19605.1  -78.5335  -1.4665
    stop    16387.3  -78.7179  -1.2821

    Coefficients (multiply each by 2^-14)
       6    20    41    56    44   -10   -96  -169
    -165   -44   163   343   349    96  -344  -726
    -725  -111  1088  2540  3728  4186  3728  2540
    1088  -111  -725  -726  -344    96   349   343
     163   -44  -165  -169   -96   -10    44    56
      41    20     6

    """

  expect_fail(draft, "--bits 14 --max-taps 43", report, too_few_bits(43, 42))
}

test "a limit that nothing fits before rounding fails, with the closest attempt" with scenarios {
  report = """
    FAIL: the mask is not met by 30 taps of 14 bits

    Margins (Hz, dB)
    band  from     to  lowest  highest    margin
    pass     0   5000   -0.25     0.25   -0.7805  FAIL
    stop  8500  24000    none      -80  -11.9017  FAIL

    Tightest frequencies (Hz, dB)
    band  frequency      gain    margin
    pass     1992.2   -1.0304   -0.7805
    pass     5000.0   -0.9997   -0.7498
    pass     3916.0    0.9116   -0.6617
    stop     9575.0  -68.0984  -11.9017
    stop    11943.8  -68.1510  -11.8490
    stop     8500.0  -68.1530  -11.8471

    Coefficients (multiply each by 2^-15)
       19    118   316   593    818    794   367  -420
    -1240  -1552  -849  1032   3716   6362  8005  8005
     6362   3716  1032  -849  -1552  -1240  -420   367
      794    818   593   316    118     19

    """

  expect_fail(draft, "--bits 14 --max-taps 30", report, too_few_taps(30))
}

test "a FAIL prints its closest attempt however faint, if it isn't all zeros" with scenarios {
  report = """
    FAIL: the mask is not met by 1 tap of 2 bits

    Margins (Hz, dB)
    band  from     to  lowest  highest    margin
    pass     0   6000      -3        3  -69.2472  FAIL
    stop  8000  24000    none      -80   -7.7529  FAIL

    Tightest frequencies (Hz, dB)
    band  frequency      gain    margin
    pass        0.0  -72.2472  -69.2472
    stop     8000.0  -72.2472   -7.7529

    Coefficients (multiply each by 2^-12)
    1

    """

  expect_fail(deep_stopband, "--bits 2 --max-taps 1", report, too_few_taps(1))
}

test "a FAIL prints a plainly rounded design in place of zeros" with scenarios {
  report = """
    FAIL: the mask is not met by 25 taps of 8 bits

    Margins (Hz, dB)
    band  from     to  lowest  highest    margin
    pass     0   6000      -3        3   -9.6456  FAIL
    stop  8000  24000    none      -80  -41.6932  FAIL

    Tightest frequencies (Hz, dB)
    band  frequency      gain    margin
    pass     6000.0  -12.6455   -9.6456
    pass        0.0  -11.5146   -8.5147
    pass     2976.6    5.4448   -2.4448
    stop    11126.5  -38.3068  -41.6932
    stop    15872.5  -42.0821  -37.9179
    stop    20783.5  -44.4297  -35.5703

    Coefficients (multiply each by 2^-8)
    -1   -4   -9  -16  -24  -30  -29  -20
    -2   22   46   65   72   65   46   22
    -2  -20  -29  -30  -24  -16   -9   -4
    -1

    """

  expect_fail(deep_stopband, "--bits 8 --max-taps 30", report, too_few_taps(30))
}

// ---- The cap on loose ceilings, and the hold where no band applies ----

test "a loose ceiling is lowered for the design, and judged as written" with scenarios {
  mask = "rate 48000\nband pass 0 7200 -1 200\nband stop 14400 24000 none -40\n"
  report = """
    PASS: the mask is met by 9 taps of 16 bits

    Margins (Hz, dB)
    band   from     to  lowest  highest  margin
    pass      0   7200      -1      200  0.4379  ok
    stop  14400  24000    none      -40  0.9482  ok

    Tightest frequencies (Hz, dB)
    band  frequency      gain  margin
    pass     7200.0   -0.5621  0.4379
    stop    15928.1  -40.9483  0.9482
    stop    19575.0  -40.9516  0.9515
    stop    14400.0  -40.9518  0.9518

    Coefficients (multiply each by 2^-15)
    -596  427  5777  13835  17869  13835  5777  427
    -596

    """

  expect_pass(mask, "", report)
}

test "a band over all frequencies lifts the hold" with scenarios {
  mask = "rate 2\nband pass 0.3 0.32 -1 1\nband stop 0.34 0.36 none -40\nband all 0 1 none 60\n"
  report = """
    PASS: the mask is met by 36 taps of 24 bits

    Margins (Hz, dB)
    band  from    to  lowest  highest  margin
    pass   0.3  0.32      -1        1  0.0689  ok
    stop  0.34  0.36    none      -40  0.6767  ok
    all      0     1    none       60  0.6964  ok

    Tightest frequencies (Hz, dB)
    band  frequency      gain  margin
    pass    0.31207    0.9310  0.0689
    pass    0.30086   -0.9140  0.0860
    pass    0.32000   -0.9128  0.0871
    stop    0.34383  -40.6768  0.6767
    stop    0.35912  -40.6925  0.6924
    stop    0.34000  -40.6987  0.6987
    all     0.73090   59.3035  0.6964
    all     0.66992   59.3027  0.6972
    all     0.85113   59.3020  0.6979

    Coefficients (multiply each by 2^-15)
    -5244693   6232099  -7051505  -2404421  2503840  1205570  -241590  2252619
     5186535   4503327   1574738    169617   859034  1184134   113680  -436350
     1088420   3166621   3166621   1088420  -436350   113680  1184134   859034
      169617   1574738   4503327   5186535  2252619  -241590  1205570  2503840
    -2404421  -7051505   6232099  -5244693

    """

  expect_pass(mask, "--bits 24", report)
}

test "a pass that keeps to the hold has no warning" with scenarios {
  report = """
    PASS: the mask is met by 10 taps of 6 bits

    Margins (Hz, dB)
    band  from    to     lowest    highest  margin
    tilt  3500  4000  -6.1:-9.1  -5.9:-8.9  0.0042  ok

    Tightest frequencies (Hz, dB)
    band  frequency     gain    limit  margin
    tilt     3778.8  -7.5771  -7.5729  0.0042
    tilt     3500.0  -6.0825  -6.1000  0.0175
    tilt     4000.0  -9.0452  -9.1000  0.0548

    Coefficients (multiply each by 2^-6)
    -9  23  7  6  5  5  6  7
    23  -9

    """

  expect_pass(narrow_tilt, "--bits 6", report)
}

test "a pass that's over the hold keeps its report, and warns" with scenarios {
  report = """
    PASS: the mask is met by 4 taps of 6 bits

    Margins (Hz, dB)
    band  from    to     lowest    highest  margin
    tilt  3500  4000  -6.1:-9.1  -5.9:-8.9  0.0118  ok

    Tightest frequencies (Hz, dB)
    band  frequency     gain    limit  margin
    tilt     4000.0  -9.0882  -9.1000  0.0118
    tilt     3761.2  -7.4795  -7.4674  0.0121
    tilt     3500.0  -6.0760  -6.1000  0.0239

    Coefficients (multiply each by 2^-4)
    19  -11  -11  19

    """

  expect_pass(narrow_tilt, "--bits 6 --max-taps 4", report, warning("9.8", "15171.9", "0.1"))
}

test "a pass with --unity warns too, even of half the sample rate" with scenarios {
  report = """
    PASS: the mask is met by 5 taps of 5 bits

    Margins (Hz, dB)
    band  from     to  lowest  highest  margin
    tilt  7000  11500   -4:-1     -2:1  0.1498  ok

    Tightest frequencies (Hz, dB)
    band  frequency     gain    limit  margin
    tilt    10036.6  -1.8257  -1.9756  0.1498
    tilt     7000.0  -2.3628  -2.0000  0.3628

    Coefficients (multiply each by 2^-3)
    2  -4  12  -4  2

    """

  mask = "rate 48000\nband tilt 7000 11500 -4:-1 -2:1\n"
  expect_pass(mask, "--unity --bits 5 --max-taps 5", report, warning("9.5", "24000.0", "7.0"))
}

test "the hold follows the highest limit below 0 dB too" with scenarios {
  mask = "rate 48000\nband tilt 2500 4500 -12.5:-15.5 -11.5:-14.5\n"
  report = """
    PASS: the mask is met by 3 taps of 5 bits

    Margins (Hz, dB)
    band  from    to       lowest      highest  margin
    tilt  2500  4500  -12.5:-15.5  -11.5:-14.5  0.0741  ok

    Tightest frequencies (Hz, dB)
    band  frequency      gain     limit  margin
    tilt     4351.6  -14.3515  -14.2773  0.0741
    tilt     2500.0  -12.3687  -12.5000  0.1312

    Coefficients (multiply each by 2^-6)
    15  -13  15

    """

  expect_pass(mask, "--bits 5 --max-taps 3", report, warning("-3.5", "24000.0", "-5.5"))
}
