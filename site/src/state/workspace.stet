// The program that's open, and its recording.
import ../cases/cases
import ../language/parser { parse }
import ../language/syntax { Program }
import ../running/statements { record }

pub live source = cases.all[0].source
pub live program = parse(@source) catch _ { Program {} }
pub live recording = record(@program)
