// Asks Python's tracemalloc for a saved snapshot's figures. loader.py answers the port.
import glue
import grants

pub data Frame { file: Text, line: Int }

// `frames` holds positions in `Figures.frames`, from the outermost caller to the allocating line.
pub data Traceback { frames: List<Size>, bytes: Int } where frames.size > 0
pub data FileTotal { file: Text, bytes: Int }

// What Python says, before its sizes have been checked.
pub data Figures {
  frames: List<Frame>,
  tracebacks: List<Traceback>,
  files: List<FileTotal>,
  // How many frames of each traceback tracemalloc was told to keep.
  depth_limit: Int,
} where tracebacks.all(traceback => traceback.frames.all(position => position < frames.size))

pub port Loader {
  // This unpickles the file, which can run any code in it.
  load(folder: grants.Readable, name: Str) readonly -> Figures fails glue.LibraryError
}
