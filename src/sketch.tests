// A short way for tests to write a design, giving only what differs from the usual.
import ./assessment { Assessment, assess }
import ./design { Design }
import ./design_file

// The statements that every design needs, and `lines` for the rest. Unless `ground` is a survey,
// those begin at line 6.
pub data Sketch {
  ground: Text = "soil 100",
  fault: Text = "200 at 0,0,0.5",
  step_limit: Int = 900,
  touch_limit: Int = 900,
  property: Text = "0,0 10,0 0,10",
  lines: Text,
}

// The same, with more lines at its end.
pub fn Sketch.plus(self, more: Str) -> Sketch { Sketch { ..self, lines: "{@lines}\n{more}" } }

pub fn Sketch.text(self) -> Text {
  """
    {@ground}
    fault {@fault}
    step-limit {@step_limit}
    touch-limit {@touch_limit}
    property {@property}
    {@lines}

    """
}

pub fn Sketch.design(self) -> Design { design_file.parse(@text()) }

pub fn Sketch.assessed(self) -> Assessment { assess(@design()) }
