// Lists the package's laws, so that they're proved together. laws/ has a file for each subject, and
// spec/ defines the terms that they use.
import ./laws/bases
import ./laws/following
import ./laws/fragments
import ./laws/lists
import ./laws/paths
import ./laws/queries
import ./laws/reading
import ./laws/relative
import ./laws/round_trips
import ./laws/sorting
import ./laws/templates
import ./laws/values
