// The reply of a route that adds something.
import json { Json }
import sql { Row }

pub data Added is Json, Row { id: Int }
