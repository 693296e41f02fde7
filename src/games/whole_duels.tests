// All that a duel prints, from its title to its last line.
import server/scenarios
import ../main { play_game, with_tool }

test "a mechanic wins with fair dips, despite a cover-up" with scenarios {
  input = "dip 1 3\ndip 3 5\ndip 4 6\ndip 1 6\ndip 6 7\ndip 1\npatch 2 8 9\n"
  with_tool(() => {
    expect play_game("--sections 9 --leaks 2", input) == """
      THE SHIFTIEST PUNCTURE

      The inner tube is a ring of 9 sections, and 2 sections leak. The mechanic
      has 6 dips and 3 patches. The bucket holds up to 6 sections in a row, and
      each leak under water makes one stream of bubbles.

      The gremlin doesn't choose where the leaks are until the patches are on. It
      may give any answers that could be true, and in one dip it may hold a finger
      over one hole. The mechanic wins by leaving it no place for an unpatched leak.

      You are the mechanic. Type:
        dip 2 5    to dip sections 2 to 5 (or just 2 5), and dip 9 2 wraps around
        patch 7    to patch section 7 and end the duel (name all your patches at once)
        list       to list the placements of the leaks that still fit
        hint       to get some advice
        help       to see this again
        quit       to give up
      On the board, ~ was under water, ? may leak and ! must leak.

      section  1  2  3  4  5  6  7  8  9
      suspect  ?  ?  ?  ?  ?  ?  ?  ?  ?
      36 placements fit, the finger is still free. 6 dips left.
      Dip or patch?
      You dip sections 1 to 3: no bubbles.

      section  1  2  3  4  5  6  7  8  9
      dip 1    ~  ~  ~  .  .  .  .  .  .  no bubbles
      suspect  ?  ?  ?  ?  ?  ?  ?  ?  ?
      33 placements fit, 15 with the finger still free. 5 dips left.
      Dip or patch?
      You dip sections 3 to 5: no bubbles.

      section  1  2  3  4  5  6  7  8  9
      dip 1    ~  ~  ~  .  .  .  .  .  .  no bubbles
      dip 2    .  .  ~  ~  ~  .  .  .  .  no bubbles
      suspect  ?  ?  .  ?  ?  ?  ?  ?  ?
      22 placements fit, 6 with the finger still free. 4 dips left.
      Dip or patch?
      You dip sections 4 to 6: no bubbles.

      section  1  2  3  4  5  6  7  8  9
      dip 1    ~  ~  ~  .  .  .  .  .  .  no bubbles
      dip 2    .  .  ~  ~  ~  .  .  .  .  no bubbles
      dip 3    .  .  .  ~  ~  ~  .  .  .  no bubbles
      suspect  ?  ?  .  .  .  ?  ?  ?  ?
      12 placements fit, 3 with the finger still free. 3 dips left.
      Dip or patch?
      You dip sections 1 to 6: 1 stream.

      section  1  2  3  4  5  6  7  8  9
      dip 1    ~  ~  ~  .  .  .  .  .  .  no bubbles
      dip 2    .  .  ~  ~  ~  .  .  .  .  no bubbles
      dip 3    .  .  .  ~  ~  ~  .  .  .  no bubbles
      dip 4    ~  ~  ~  ~  ~  ~  .  .  .  1 stream
      suspect  ?  ?  .  .  .  ?  ?  ?  ?
      9 placements fit, the finger is spent. 2 dips left.
      Dip or patch?
      You dip sections 6 to 7: no bubbles.

      section  1  2  3  4  5  6  7  8  9
      dip 1    ~  ~  ~  .  .  .  .  .  .  no bubbles
      dip 2    .  .  ~  ~  ~  .  .  .  .  no bubbles
      dip 3    .  .  .  ~  ~  ~  .  .  .  no bubbles
      dip 4    ~  ~  ~  ~  ~  ~  .  .  .  1 stream
      dip 5    .  .  .  .  .  ~  ~  .  .  no bubbles
      suspect  ?  ?  .  .  .  .  .  ?  ?
      4 placements fit, the finger is spent. 1 dip left.
      Dip or patch?
      You dip section 1: no bubbles.

      section  1  2  3  4  5  6  7  8  9
      dip 1    ~  ~  ~  .  .  .  .  .  .  no bubbles
      dip 2    .  .  ~  ~  ~  .  .  .  .  no bubbles
      dip 3    .  .  .  ~  ~  ~  .  .  .  no bubbles
      dip 4    ~  ~  ~  ~  ~  ~  .  .  .  1 stream
      dip 5    .  .  .  .  .  ~  ~  .  .  no bubbles
      dip 6    ~  .  .  .  .  .  .  .  .  no bubbles
      suspect  .  !  .  .  .  .  .  ?  ?
      2 placements fit, the finger is spent. 0 dips left.
      The gremlin is cornered! Where do you patch?

      section  1  2  3  4  5  6  7  8  9
      dip 1    ~  X  ~  .  .  .  .  .  .  no bubbles
      dip 2    .  .  ~  ~  ~  .  .  .  .  no bubbles
      dip 3    .  .  .  ~  ~  ~  .  .  .  no bubbles
      dip 4    ~  o  ~  ~  ~  ~  .  .  .  1 stream
      dip 5    .  .  .  .  .  ~  ~  .  .  no bubbles
      dip 6    ~  .  .  .  .  .  .  .  .  no bubbles
      leaks    .  *  .  .  .  .  .  *  .
      patches  .  #  .  .  .  .  .  #  #

      The leaks were in sections 2 and 8.
      In dip 1, the gremlin held its finger over section 2 (X).
      The tube holds. The mechanic wins!

      """
  })
}

test "a gremlin wins with fair dips, after an impossible answer" with scenarios {
  arguments = "--side gremlin --sections 8 --leaks 2 --bucket 4 --patches 4"
  input = "3\n1\n0\n1\n1\n"
  with_tool(() => {
    expect play_game(arguments, input) == """
      THE SHIFTIEST PUNCTURE

      The inner tube is a ring of 8 sections, and 2 sections leak. The mechanic
      has 4 dips and 4 patches. The bucket holds up to 4 sections in a row, and
      each leak under water makes one stream of bubbles.

      The gremlin doesn't choose where the leaks are until the patches are on. It
      may give any answers that could be true, and in one dip it may hold a finger
      over one hole. The mechanic wins by leaving it no place for an unpatched leak.

      You are the gremlin. You needn't say when you use your finger. Type:
        0, 1, ...  to say how many streams of bubbles the mechanic sees
        list       to list the placements of the leaks that still fit
        hint       to get some advice
        help       to see this again
        quit       to give up
      On the board, ~ was under water, ? may leak and ! must leak.

      section  1  2  3  4  5  6  7  8
      suspect  ?  ?  ?  ?  ?  ?  ?  ?
      dip 1    ~  ~  ~  .  .  .  .  .  how many?
      28 placements fit, the finger is still free. 4 dips left.
      The mechanic dips sections 1 to 3. How many streams does it see?
      Impossible! No leaks fit that answer, even with the cover-up.
      The mechanic dips sections 1 to 3. How many streams does it see?

      section  1  2  3  4  5  6  7  8
      dip 1    ~  ~  ~  .  .  .  .  .  1 stream
      suspect  ?  ?  ?  ?  ?  ?  ?  ?
      dip 2    .  .  ~  ~  ~  .  .  .  how many?
      18 placements fit, 15 with the finger still free. 3 dips left.
      The mechanic dips sections 3 to 5. How many streams does it see?

      section  1  2  3  4  5  6  7  8
      dip 1    ~  ~  ~  .  .  .  .  .  1 stream
      dip 2    .  .  ~  ~  ~  .  .  .  no bubbles
      suspect  ?  ?  ?  ?  ?  ?  ?  ?
      dip 3    .  .  ~  ~  ~  ~  .  .  how many?
      14 placements fit, 6 with the finger still free. 2 dips left.
      The mechanic dips sections 3 to 6. How many streams does it see?

      section  1  2  3  4  5  6  7  8
      dip 1    ~  ~  ~  .  .  .  .  .  1 stream
      dip 2    .  .  ~  ~  ~  .  .  .  no bubbles
      dip 3    .  .  ~  ~  ~  ~  .  .  1 stream
      suspect  ?  ?  ?  ?  ?  ?  ?  ?
      dip 4    .  .  ~  ~  .  .  .  .  how many?
      8 placements fit, 2 with the finger still free. 1 dip left.
      The mechanic dips sections 3 to 4. How many streams does it see?

      section  1  2  3  4  5  6  7  8
      dip 1    ~  ~  ~  .  .  .  .  .  1 stream
      dip 2    .  .  ~  ~  ~  .  .  .  no bubbles
      dip 3    .  .  ~  ~  ~  ~  .  .  1 stream
      dip 4    .  .  ~  ~  .  .  .  .  1 stream
      suspect  ?  ?  ?  ?  .  .  ?  ?
      4 placements fit, the finger is spent. 0 dips left.
      The mechanic patches sections 1, 2, 3 and 4.

      section  1  2  3  4  5  6  7  8
      dip 1    ~  ~  o  .  .  .  .  .  1 stream
      dip 2    .  .  X  ~  ~  .  .  .  no bubbles
      dip 3    .  .  o  ~  ~  ~  .  .  1 stream
      dip 4    .  .  o  ~  .  .  .  .  1 stream
      leaks    .  .  *  .  .  .  *  .
      patches  #  #  #  #  .  .  .  .

      The leaks were in sections 3 and 7.
      In dip 2, the gremlin held its finger over section 3 (X).
      Pssss... air escapes from section 7. The gremlin wins!

      """
  })
}

test "a mechanic with two dips is refused in four ways, and loses" with scenarios {
  arguments = "--sections 8 --leaks 4 --bucket 7 --patches 4 --dips 2"
  input = "dip 1 8\ndip 9\ndip 3 1\ndip 2 3\ndip 4\npatch 1 2 3 4 5\npatch 1 4 5 6\n"
  with_tool(() => {
    expect play_game(arguments, input) == """
      THE SHIFTIEST PUNCTURE

      The inner tube is a ring of 8 sections, and 4 sections leak. The mechanic
      has 2 dips and 4 patches. The bucket holds up to 7 sections in a row, and
      each leak under water makes one stream of bubbles.

      The gremlin doesn't choose where the leaks are until the patches are on. It
      may give any answers that could be true, and in one dip it may hold a finger
      over one hole. The mechanic wins by leaving it no place for an unpatched leak.

      You are the mechanic. Type:
        dip 2 5    to dip sections 2 to 5 (or just 2 5), and dip 8 2 wraps around
        patch 7    to patch section 7 and end the duel (name all your patches at once)
        list       to list the placements of the leaks that still fit
        hint       to get some advice
        help       to see this again
        quit       to give up
      On the board, ~ was under water, ? may leak and ! must leak.

      section  1  2  3  4  5  6  7  8
      suspect  ?  ?  ?  ?  ?  ?  ?  ?
      70 placements fit, the finger is still free. 2 dips left.
      Dip or patch?
      The bucket only holds 7 sections, counting up from the first you name.
      Dip or patch?
      The sections are numbered from 1 to 8.
      Dip or patch?
      You dip sections 3 to 1: 3 streams.

      section  1  2  3  4  5  6  7  8
      dip 1    ~  .  ~  ~  ~  ~  ~  ~  3 streams
      suspect  ?  ?  ?  ?  ?  ?  ?  ?
      70 placements fit, 35 with the finger still free. 1 dip left.
      Dip or patch?
      You dip sections 2 to 3: 1 stream.

      section  1  2  3  4  5  6  7  8
      dip 1    ~  .  ~  ~  ~  ~  ~  ~  3 streams
      dip 2    .  ~  ~  .  .  .  .  .  1 stream
      suspect  ?  ?  ?  ?  ?  ?  ?  ?
      55 placements fit, 20 with the finger still free. 0 dips left.
      The bucket is dry. Where do you patch?
      There are no dips left.
      The bucket is dry. Where do you patch?
      You only have 4 patches.
      The bucket is dry. Where do you patch?

      section  1  2  3  4  5  6  7  8
      dip 1    o  .  ~  o  o  ~  ~  ~  3 streams
      dip 2    .  o  ~  .  .  .  .  .  1 stream
      leaks    *  *  .  *  *  .  .  .
      patches  #  .  .  #  #  #  .  .

      The leaks were in sections 1, 2, 4 and 5.
      The gremlin never used its finger.
      Pssss... air escapes from section 2. The gremlin wins!

      """
  })
}

test "a gremlin is misunderstood twice, asks for help and the list, and quits" with scenarios {
  input = "lots\n-1\nhelp\n0\nlist\nquit\n"
  with_tool(() => {
    expect play_game("--side gremlin --sections 6 --leaks 2", input) == """
      THE SHIFTIEST PUNCTURE

      The inner tube is a ring of 6 sections, and 2 sections leak. The mechanic
      has 4 dips and 3 patches. The bucket holds up to 6 sections in a row, and
      each leak under water makes one stream of bubbles.

      The gremlin doesn't choose where the leaks are until the patches are on. It
      may give any answers that could be true, and in one dip it may hold a finger
      over one hole. The mechanic wins by leaving it no place for an unpatched leak.

      You are the gremlin. You needn't say when you use your finger. Type:
        0, 1, ...  to say how many streams of bubbles the mechanic sees
        list       to list the placements of the leaks that still fit
        hint       to get some advice
        help       to see this again
        quit       to give up
      On the board, ~ was under water, ? may leak and ! must leak.

      section  1  2  3  4  5  6
      suspect  ?  ?  ?  ?  ?  ?
      dip 1    ~  ~  .  .  .  .  how many?
      15 placements fit, the finger is still free. 4 dips left.
      The mechanic dips sections 1 to 2. How many streams does it see?
      I didn't understand that. Try a number, such as 0 or 1, or help.
      The mechanic dips sections 1 to 2. How many streams does it see?
      I didn't understand that. Try a number, such as 0 or 1, or help.
      The mechanic dips sections 1 to 2. How many streams does it see?
      You are the gremlin. You needn't say when you use your finger. Type:
        0, 1, ...  to say how many streams of bubbles the mechanic sees
        list       to list the placements of the leaks that still fit
        hint       to get some advice
        help       to see this again
        quit       to give up
      On the board, ~ was under water, ? may leak and ! must leak.
      The mechanic dips sections 1 to 2. How many streams does it see?

      section  1  2  3  4  5  6
      dip 1    ~  ~  .  .  .  .  no bubbles
      suspect  ?  ?  ?  ?  ?  ?
      dip 2    ~  ~  ~  .  .  .  how many?
      14 placements fit, 6 with the finger still free. 3 dips left.
      The mechanic dips sections 1 to 3. How many streams does it see?
      The leaks could be in these sections. Brackets mean that the finger is spent.
             (1+3)       (1+4)       (1+5)       (1+6)       (2+3)       (2+4)
             (2+5)       (2+6)         3+4         3+5         3+6         4+5
               4+6         5+6
      The mechanic dips sections 1 to 3. How many streams does it see?

      section  1  2  3  4  5  6
      dip 1    ~  ~  .  .  .  .  no bubbles
      leaks    .  .  *  *  .  .

      The leaks were in sections 3 and 4.
      The gremlin never used its finger.
      The repair is abandoned.

      """
  })
}

test "on the smallest tube, a mechanic's help fits the bucket, and a hint comes too late"
    with scenarios {
  input = "help\ndip 1\nhint\n2\npatch 1\n"
  with_tool(() => {
    expect play_game("--sections 4 --bucket 1 --dips 1", input) == """
      THE SHIFTIEST PUNCTURE

      The inner tube is a ring of 4 sections, and 1 section leaks. The mechanic
      has 1 dip and 1 patch. The bucket holds up to 1 section in a row, and
      each leak under water makes one stream of bubbles.

      The gremlin doesn't choose where the leaks are until the patches are on. It
      may give any answers that could be true, and in one dip it may hold a finger
      over one hole. The mechanic wins by leaving it no place for an unpatched leak.

      You are the mechanic. Type:
        dip 2      to dip section 2 (or just 2)
        patch 4    to patch section 4 and end the duel (name all your patches at once)
        list       to list the placements of the leaks that still fit
        hint       to get some advice
        help       to see this again
        quit       to give up
      On the board, ~ was under water, ? may leak and ! must leak.

      section  1  2  3  4
      suspect  ?  ?  ?  ?
      4 placements fit, the finger is still free. 1 dip left.
      Dip or patch?
      You are the mechanic. Type:
        dip 2      to dip section 2 (or just 2)
        patch 4    to patch section 4 and end the duel (name all your patches at once)
        list       to list the placements of the leaks that still fit
        hint       to get some advice
        help       to see this again
        quit       to give up
      On the board, ~ was under water, ? may leak and ! must leak.
      Dip or patch?
      You dip section 1: no bubbles.

      section  1  2  3  4
      dip 1    ~  .  .  .  no bubbles
      suspect  ?  ?  ?  ?
      4 placements fit, 3 with the finger still free. 0 dips left.
      The bucket is dry. Where do you patch?
      It's too late, but try section 1.
      The bucket is dry. Where do you patch?
      There are no dips left.
      The bucket is dry. Where do you patch?

      section  1  2  3  4
      dip 1    ~  .  .  .  no bubbles
      leaks    .  *  .  .
      patches  #  .  .  .

      The leak was in section 2.
      The gremlin never used its finger.
      Pssss... air escapes from section 2. The gremlin wins!

      """
  })
}
