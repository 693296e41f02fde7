// Games with hints in them, from the first board on, as the owner wrote them out.
import ./transcripts { Transcript }

pub const large_counts = Transcript {
  arguments: "--side gremlin --sections 20 --leaks 4 --dips 13",
  input: "hint\n0\nquit\n",
  output: """
    section  1  2  3  4  5  6  7  8  9 10 11 12 13 14 15 16 17 18 19 20
    suspect  ?  ?  ?  ?  ?  ?  ?  ?  ?  ?  ?  ?  ?  ?  ?  ?  ?  ?  ?  ?
    dip 1    ~  ~  ~  ~  ~  ~  .  .  .  .  .  .  .  .  .  .  .  .  .  .  how many?
    4,845 placements fit, the finger is still free. 13 dips left.
    The mechanic dips sections 1 to 6. How many streams does it see?
    Say 0 to keep 3,185 placements, 1,001 with your finger still free.
    Say 1 to keep 3,549 placements, 2,184 with your finger still free.
    Say 2 to keep 1,645 placements, 1,365 with your finger still free.
    Say 3 to keep 295 placements, 280 with your finger still free.
    Say 4 to keep 15 placements, 15 with your finger still free.
    The mechanic dips sections 1 to 6. How many streams does it see?

    section  1  2  3  4  5  6  7  8  9 10 11 12 13 14 15 16 17 18 19 20
    dip 1    ~  ~  ~  ~  ~  ~  .  .  .  .  .  .  .  .  .  .  .  .  .  .  no bubbles
    suspect  ?  ?  ?  ?  ?  ?  ?  ?  ?  ?  ?  ?  ?  ?  ?  ?  ?  ?  ?  ?
    dip 2    .  .  .  .  .  .  ~  ~  ~  ~  ~  ~  .  .  .  .  .  .  .  .  how many?
    3,185 placements fit, 1,001 with the finger still free. 12 dips left.
    The mechanic dips sections 7 to 12. How many streams does it see?

    section  1  2  3  4  5  6  7  8  9 10 11 12 13 14 15 16 17 18 19 20
    dip 1    ~  ~  ~  ~  ~  ~  .  .  .  .  .  .  .  .  .  .  .  .  .  .  no bubbles
    leaks    .  .  .  .  .  .  *  *  *  *  .  .  .  .  .  .  .  .  .  .

    The leaks were in sections 7, 8, 9 and 10.
    The gremlin never used its finger.
    The repair is abandoned.

    """,
}

pub const dip_to_spare = Transcript {
  arguments: "--level medium --sections 11 --patches 4 --dips 6",
  input: "hint\ndip 1 4\nhint\ndip 2 6\nhint\ndip 10 4\nhint\ndip 2 4\nhint\ndip 4 7\nhint\npatch 2 3 8 9\n",
  output: """
    section  1  2  3  4  5  6  7  8  9 10 11
    suspect  ?  ?  ?  ?  ?  ?  ?  ?  ?  ?  ?
    55 placements fit, the finger is still free. 6 dips left.
    Dip or patch?
    Try dip 1 4.
    Dip or patch?
    You dip sections 1 to 4: no bubbles.

    section  1  2  3  4  5  6  7  8  9 10 11
    dip 1    ~  ~  ~  ~  .  .  .  .  .  .  .  no bubbles
    suspect  ?  ?  ?  ?  ?  ?  ?  ?  ?  ?  ?
    49 placements fit, 21 with the finger still free. 5 dips left.
    Dip or patch?
    Try dip 2 6.
    Dip or patch?
    You dip sections 2 to 6: 1 stream.

    section  1  2  3  4  5  6  7  8  9 10 11
    dip 1    ~  ~  ~  ~  .  .  .  .  .  .  .  no bubbles
    dip 2    .  ~  ~  ~  ~  ~  .  .  .  .  .  1 stream
    suspect  ?  ?  ?  ?  ?  ?  ?  ?  ?  ?  ?
    28 placements fit, 10 with the finger still free. 4 dips left.
    Dip or patch?
    Try dip 10 4.
    Dip or patch?
    You dip sections 10 to 4: 1 stream.

    section  1  2  3  4  5  6  7  8  9 10 11
    dip 1    ~  ~  ~  ~  .  .  .  .  .  .  .  no bubbles
    dip 2    .  ~  ~  ~  ~  ~  .  .  .  .  .  1 stream
    dip 3    ~  ~  ~  ~  .  .  .  .  .  ~  ~  1 stream
    suspect  ?  ?  ?  ?  ?  ?  ?  ?  ?  ?  ?
    15 placements fit, 4 with the finger still free. 3 dips left.
    Dip or patch?
    Try dip 2 4.
    Dip or patch?
    You dip sections 2 to 4: 1 stream.

    section  1  2  3  4  5  6  7  8  9 10 11
    dip 1    ~  ~  ~  ~  .  .  .  .  .  .  .  no bubbles
    dip 2    .  ~  ~  ~  ~  ~  .  .  .  .  .  1 stream
    dip 3    ~  ~  ~  ~  .  .  .  .  .  ~  ~  1 stream
    dip 4    .  ~  ~  ~  .  .  .  .  .  .  .  1 stream
    suspect  .  ?  ?  ?  .  .  ?  ?  ?  .  .
    9 placements fit, the finger is spent. 2 dips left.
    Dip or patch?
    Try dip 4 7.
    Dip or patch?
    You dip sections 4 to 7: no bubbles.

    section  1  2  3  4  5  6  7  8  9 10 11
    dip 1    ~  ~  ~  ~  .  .  .  .  .  .  .  no bubbles
    dip 2    .  ~  ~  ~  ~  ~  .  .  .  .  .  1 stream
    dip 3    ~  ~  ~  ~  .  .  .  .  .  ~  ~  1 stream
    dip 4    .  ~  ~  ~  .  .  .  .  .  .  .  1 stream
    dip 5    .  .  .  ~  ~  ~  ~  .  .  .  .  no bubbles
    suspect  .  ?  ?  .  .  .  .  ?  ?  .  .
    4 placements fit, the finger is spent. 1 dip left.
    The gremlin is cornered! Where do you patch?
    Patch sections 2, 3, 8 and 9.
    The gremlin is cornered! Where do you patch?

    section  1  2  3  4  5  6  7  8  9 10 11
    dip 1    ~  X  ~  ~  .  .  .  .  .  .  .  no bubbles
    dip 2    .  o  ~  ~  ~  ~  .  .  .  .  .  1 stream
    dip 3    ~  o  ~  ~  .  .  .  .  .  ~  ~  1 stream
    dip 4    .  o  ~  ~  .  .  .  .  .  .  .  1 stream
    dip 5    .  .  .  ~  ~  ~  ~  .  .  .  .  no bubbles
    leaks    .  *  .  .  .  .  .  *  .  .  .
    patches  .  #  #  .  .  .  .  #  #  .  .

    The leaks were in sections 2 and 8.
    In dip 1, the gremlin held its finger over section 2 (X).
    The tube holds. The mechanic wins!

    """,
}

pub const two_fair_dips = Transcript {
  arguments: "--sections 8 --leaks 4 --bucket 2 --patches 7",
  input: "hint\ndip 1\nhint\ndip 1\nhint\npatch 2 3 4 5 6 7 8\n",
  output: """
    section  1  2  3  4  5  6  7  8
    suspect  ?  ?  ?  ?  ?  ?  ?  ?
    70 placements fit, the finger is still free. 2 dips left.
    Dip or patch?
    Try dip 1.
    Dip or patch?
    You dip section 1: no bubbles.

    section  1  2  3  4  5  6  7  8
    dip 1    ~  .  .  .  .  .  .  .  no bubbles
    suspect  ?  ?  ?  ?  ?  ?  ?  ?
    70 placements fit, 35 with the finger still free. 1 dip left.
    Dip or patch?
    Try dip 1.
    Dip or patch?
    You dip section 1: no bubbles.

    section  1  2  3  4  5  6  7  8
    dip 1    ~  .  .  .  .  .  .  .  no bubbles
    dip 2    ~  .  .  .  .  .  .  .  no bubbles
    suspect  .  ?  ?  ?  ?  ?  ?  ?
    35 placements fit, the finger is still free. 0 dips left.
    The gremlin is cornered! Where do you patch?
    Patch sections 2, 3, 4, 5, 6, 7 and 8.
    The gremlin is cornered! Where do you patch?

    section  1  2  3  4  5  6  7  8
    dip 1    ~  .  .  .  .  .  .  .  no bubbles
    dip 2    ~  .  .  .  .  .  .  .  no bubbles
    leaks    .  *  *  *  *  .  .  .
    patches  .  #  #  #  #  #  #  #

    The leaks were in sections 2, 3, 4 and 5.
    The gremlin never used its finger.
    The tube holds. The mechanic wins!

    """,
}

pub const other_dip = Transcript {
  arguments: "--sections 12 --leaks 3 --bucket 4 --patches 9 --dips 4",
  input: "hint\ndip 1 5\nhint\ndip 2 5\nhint\nquit\n",
  output: """
    section  1  2  3  4  5  6  7  8  9 10 11 12
    suspect  ?  ?  ?  ?  ?  ?  ?  ?  ?  ?  ?  ?
    220 placements fit, the finger is still free. 4 dips left.
    Dip or patch?
    Try dip 1 4.
    Dip or patch?
    The bucket only holds 4 sections, counting up from the first you name.
    Dip or patch?
    Try dip 1 4.
    Dip or patch?
    You dip sections 2 to 5: no bubbles.

    section  1  2  3  4  5  6  7  8  9 10 11 12
    dip 1    .  ~  ~  ~  ~  .  .  .  .  .  .  .  no bubbles
    suspect  ?  ?  ?  ?  ?  ?  ?  ?  ?  ?  ?  ?
    168 placements fit, 56 with the finger still free. 3 dips left.
    Dip or patch?
    Try dip 2 4.
    Dip or patch?

    section  1  2  3  4  5  6  7  8  9 10 11 12
    dip 1    .  ~  ~  ~  ~  .  .  .  .  .  .  .  no bubbles
    leaks    *  .  .  .  .  *  *  .  .  .  .  .

    The leaks were in sections 1, 6 and 7.
    The gremlin never used its finger.
    The repair is abandoned.

    """,
}
