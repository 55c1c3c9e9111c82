// The steps that a repair has accepted.
import json { Json }
import ./step { Step }
import ./tray { Place }

// `place` is the one that the step's reply gave.
pub data Entry { step: Step, place: Place?, at: Moment }
pub Entry is Json
