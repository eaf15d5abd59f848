# Citations across patent families

A broker that spreads a newly cited document to the clerks of related patent applications.
