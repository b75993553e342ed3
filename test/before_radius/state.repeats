®οjΐK"ΞRµ’Τ!I+	άγvd]P―hÒ2ΙpΰΌqΞ+