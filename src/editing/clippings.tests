import ../helpers { source_of }
import ./edits { expect_moved, moved }

test "a block takes along the comments directly above it, and is indented to fit" {
  before = """
    vehicle v \{
      # stays

      # goes
      m a \{ # open
    # in the margin

        position 1
      } # close

      m b \{
      }
    }
    """
  after = """
    vehicle v \{
      # stays

      m b \{
        # goes
        m a \{ # open
    # in the margin

          position 1
        } # close
      }
    }
    """

  expect moved(before, "a", "b") == after
}

test "cutting a part of an instance omits it there" {
  expect moved(source_of("vehicle v [ m a uses p []; m b [] ]"), "a/x", "b")
    == source_of("vehicle v [ m a uses p [ omit x ]; m b [ override x [] ] ]")
}

test "a moved line is indented by its columns, whether it has tabs or spaces" {
  before = "\tm b [|        # on loan|\t\tm s [|            position 1|\t\t]|\t]"
  expect_moved(before, "b/s", "", "\tm b [|\t]||\t# on loan|\tm s [|\t    position 1|\t]")
}
