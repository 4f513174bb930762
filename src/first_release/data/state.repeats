µþÉé–ºâTN&{¿Œålgeêdã0æc,~¹E!ÙhW