// Reads the input files.
import io
import ./config { Config }
import ./syntax { Line }

// ssh doesn't mind a comment in another encoding, so bytes that aren't UTF-8 aren't an error.
pub fn read_lines(path: Path) -> List<Line> {
  syntax.read_lines(path.display(), io.read(path).utf8_lossy())
}

pub fn read_config(path: Path) -> Config { Config { items: config.parse(read_lines(path)) } }
