// The diagrams that the tests of several modules share.

pub const gravity_line = """
        V1
  [A]---X---[B]
  """

pub const pumped_line = """
        V1   P1    V2
  [A]---X----(>)---X---[B]
  """

// Nothing can run back from B.
pub const loading_line = """
        V1   P1        V2
  [A]---X----(>)--->---X---[B]
  """

pub const pumps_in_series = """
        P1      P2
  [A]---(>)-----(>)----->---[B]
  """

// T1 and T2 are connected whenever both their valves are open.
pub const two_sources = """
       V1      P1         V3
  [T1]-X---+--(>)-->------X--[T3]
           |
  [T2]-X---+
       V2
  """

// One-way valves keep T1 and T2 apart.
pub const guarded_sources = """
         V1
  [T1]---X--->---+   P1        V3
                 +---(>)--->---X---[JETTY]
  [T2]---X--->---+
         V2
  """
