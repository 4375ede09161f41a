// What the routes share.
import json { Json }
import sql { Row }

pub data Added is Json, Row { id: Int }
