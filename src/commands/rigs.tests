// Descriptions that several commands' tests share.

pub const one_omission: Str = """
  assembly pod \{
    bracket plate \{
      position 0 0 12.0 mm

      scanner laser \{
        position 0.00 0.00 1.50 in  # from the data sheet
      }

      camera eye \{
      }
    }
  }

  vehicle van \{
    mount left uses pod \{
      position 1600 550 1850 mm
      rotation rpy 0 0 90 deg
    }

    mount right uses pod \{
      position 160 -55 185 cm

      override plate \{
        omit eye
      }
    }
  }

  """

pub fn indented(text: Str, indent: Str) -> Text {
  text.lines().map(line => if line.is_empty() { "\n" } else { "{indent}{line}\n" }).join("")
}

// Returns the description with more lines at the end of its left or right pod, after a blank line.
pub fn with_in_pod(source: Str, side: Str, lines: Str) -> Text {
  start = source.find_bytes("mount {side} uses pod") else panic("it has that pod")
  end = start + (source[start..].find_bytes("\n  }\n") else panic("the pod ends"))
  "{source[..=end]}\n{indented(lines, "    ")}{source[end + 1..]}"
}
