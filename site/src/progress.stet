// All that's kept between visits.
import json { Json }
import ./game { Game }

pub data Progress { game: Game }
pub Progress is Json
