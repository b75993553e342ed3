­AњЈ„ю»µЩгdх%YПзн$ёот2еІчј	РуЬ­
