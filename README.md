# Is That Light New
Checks a night's sky alerts against a star catalog and an asteroid service, and ranks the ones that nothing known explains.
