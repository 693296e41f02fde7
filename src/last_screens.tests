// The last screens of games that have a plain story, and of one that has none, as the owner wrote
// them out.
import ./transcripts { Transcript }

pub const honest_gremlin = Transcript {
  arguments: "--side gremlin --level medium",
  input: "2\n1\n1\n2\n2\n",
  output: """
    suspect  ?  ?  ?  .  .  .  .  .  .  .  .  .  .  .  .  .
    3 placements fit, 1 with the finger still free. 2 dips left.
    The mechanic patches sections 1, 2 and 3.

    section  1  2  3  4  5  6  7  8  9 10 11 12 13 14 15 16
    dip 1    o  ~  o  ~  ~  ~  .  .  .  .  .  .  .  .  .  .  2 streams
    dip 2    o  ~  .  .  .  .  .  .  .  .  .  .  .  .  .  .  1 stream
    dip 3    .  ~  o  .  .  .  .  .  .  .  .  .  .  .  .  .  1 stream
    dip 4    o  ~  o  ~  .  .  .  .  .  .  .  .  .  .  .  .  2 streams
    dip 5    o  ~  o  .  .  .  .  .  .  .  .  .  .  .  .  .  2 streams
    leaks    *  .  *  .  .  .  .  .  .  .  .  .  .  .  .  .
    patches  #  #  #  .  .  .  .  .  .  .  .  .  .  .  .  .

    The leaks were in sections 1 and 3.
    The gremlin never used its finger.
    The tube holds. The mechanic wins!

    """,
}

pub const cornered_gremlin = Transcript {
  arguments: "--sections 5 --leaks 2 --dips 4",
  input: "dip 2 3\ndip 2\ndip 3\ndip 1 2\npatch 1 4 5\n",
  output: """
    suspect  ?  .  .  ?  ?
    3 placements fit, 1 with the finger still free. 0 dips left.
    The gremlin is cornered! Where do you patch?

    section  1  2  3  4  5
    dip 1    .  ~  ~  .  .  no bubbles
    dip 2    .  ~  .  .  .  no bubbles
    dip 3    .  .  ~  .  .  no bubbles
    dip 4    ~  ~  .  .  .  no bubbles
    leaks    .  .  .  *  *
    patches  #  .  .  #  #

    The leaks were in sections 4 and 5.
    The gremlin never used its finger.
    The tube holds. The mechanic wins!

    """,
}

pub const escaping_gremlin = Transcript {
  arguments: "--side gremlin --sections 8 --leaks 2 --dips 2",
  input: "0\n1\n",
  output: """
    suspect  ?  ?  ?  ?  ?  ?  ?  ?
    13 placements fit, 4 with the finger still free. 0 dips left.
    The mechanic patches sections 2, 3 and 4.

    section  1  2  3  4  5  6  7  8
    dip 1    ~  ~  ~  .  .  .  .  .  no bubbles
    dip 2    .  ~  ~  o  .  .  .  .  1 stream
    leaks    .  .  .  *  *  .  .  .
    patches  .  #  #  #  .  .  .  .

    The leaks were in sections 4 and 5.
    The gremlin never used its finger.
    Pssss... air escapes from section 5. The gremlin wins!

    """,
}

pub const mechanic_quits = Transcript {
  arguments: "--sections 7 --leaks 2 --dips 4",
  input: "dip 1 4\ndip 3 6\nquit\n",
  output: """
    suspect  ?  ?  ?  ?  ?  ?  ?
    14 placements fit, 6 with the finger still free. 2 dips left.
    Dip or patch?

    section  1  2  3  4  5  6  7
    dip 1    o  ~  ~  ~  .  .  .  1 stream
    dip 2    .  .  ~  ~  o  ~  .  1 stream
    leaks    *  .  .  .  *  .  .

    The leaks were in sections 1 and 5.
    The gremlin never used its finger.
    The repair is abandoned.

    """,
}

pub const input_ends = Transcript {
  arguments: "--side gremlin --sections 8 --leaks 2 --bucket 4 --dips 4",
  input: "1\n0\n",
  output: """
    suspect  ?  ?  ?  ?  ?  ?  ?  ?
    dip 3    .  .  ~  ~  ~  ~  .  .  how many?
    14 placements fit, 6 with the finger still free. 2 dips left.
    The mechanic dips sections 3 to 6. How many streams does it see?

    section  1  2  3  4  5  6  7  8
    dip 1    o  ~  ~  .  .  .  .  .  1 stream
    dip 2    .  .  ~  ~  ~  .  .  .  no bubbles
    leaks    *  .  .  .  .  *  .  .

    The leaks were in sections 1 and 6.
    The gremlin never used its finger.
    The repair is abandoned.

    """,
}

pub const finger_is_spent = Transcript {
  arguments: "--side gremlin --sections 7 --leaks 2 --dips 4",
  input: "1\n1\n1\n2\n",
  output: """
    suspect  ?  ?  ?  ?  ?  .  .
    3 placements fit, the finger is spent. 0 dips left.
    The mechanic patches sections 1, 2 and 5.

    section  1  2  3  4  5  6  7
    dip 1    X  ~  ~  o  ~  .  .  1 stream
    dip 2    .  .  .  o  ~  ~  .  1 stream
    dip 3    .  ~  ~  o  .  .  .  1 stream
    dip 4    o  ~  ~  o  ~  .  .  2 streams
    leaks    *  .  .  *  .  .  .
    patches  #  #  .  .  #  .  .

    The leaks were in sections 1 and 4.
    In dip 1, the gremlin held its finger over section 1 (X).
    Pssss... air escapes from section 4. The gremlin wins!

    """,
}
