// The built-in levels. The file levels/01-soup.kitchen is the first one, and its name is "soup".
import ./level { Level }
import ./parser

const files = embed "../levels/"

pub data Course { name: Text, level: Level }

pub fn courses() -> List<Course> {
  files.map(((file_name, bytes)) => {
    (_, some(name)) = file_name.trim_suffix(".kitchen").cut('-') else panic("a level has no number")
    level = parser.parse(bytes.utf8_lossy()) catch e { panic("{file_name}:{e.line}: {e.message}") }
    Course { name, level }
  })
}
