// How a whale faces orcas.
import json { Json }

pub type Courage = timid | steady | bold
pub Courage is Json
