#!/usr/bin/env python3
"""src/schema.sql shows just what the migrations leave, apart from spacing and the server library's own tables."""
import os
import re
import subprocess
import sys

HERE = os.path.dirname(os.path.realpath(__file__))
sys.path.insert(0, os.path.join(HERE, "lib"))
from database import sql
from service import running


def respaced(text):
    return " ".join(text.split())


def definitions(schema):
    """Returns the SQL of each table, index, constraint, function and trigger, by its name and kind."""
    command = ["pg_dump", "--schema-only", "--no-owner", "--no-acl", "-n", schema, os.environ["DATABASE_URL"]]
    dump = subprocess.run(command, check=True, stdout=subprocess.PIPE, text=True).stdout
    dump = re.sub(rf"\b{schema}\.|^SET default_.*", "", dump, flags=re.M)
    found = re.findall(rf"^-- Name: ([^;]*); Type: ([^;]*); Schema: {schema};.*?^--$(.*?)^--$", dump, re.M | re.S)
    return {(name, kind): respaced(definition) for name, kind, definition in found}


with open(os.path.join(HERE, "../src/schema.sql")) as file:
    written = file.read()

with running():
    sql("create schema shown; set search_path = shown;\n" + written)
migrated, shown = definitions("public"), definitions("shown")

own = {key: definition for key, definition in migrated.items() if not re.search(r"\b(st_|acted_once)", key[0])}
assert ("basin", "TABLE") in own
for key in sorted(own.keys() | shown.keys()):
    assert own.get(key) == shown.get(key), f"{key}\nmigrated: {own.get(key)}\nshown:    {shown.get(key)}"

# The library writes each rule's condition into a function that's named after it.
functions = {rule[1]: body for (name, _), body in migrated.items() if (rule := re.match(r"st_rule_(\w+)\(", name))}
conditions = dict(re.findall(r"^/\* (\w+), .*?:$(.*?)^\*/", written, re.M | re.S))
assert conditions.keys() == functions.keys(), conditions.keys() ^ functions.keys()
for rule, condition in conditions.items():
    assert f"( {respaced(condition)} ) is not true" in functions[rule], rule
