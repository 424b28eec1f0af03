"""Reaches the database directly, to fill or empty it, or to bring about its routine cleanup at a chosen moment."""
import concurrent.futures
import os
import subprocess
import time

from service import upload

TABLES = ["network", "total", "basin", "link", "gauge", "scenario", "rain", "merge_attempt"]

# All of a history's columns but those that fill themselves in.
HISTORY_COLUMNS = "network_id, outcome, new_basin, basins, removed_links, obstacles, names_barrier, modeler_id"


def sql(statement):
    subprocess.run(["psql", "-Xqv", "ON_ERROR_STOP=1", "-c", statement, os.environ["DATABASE_URL"]], check=True)


def delete_every_network(tables=TABLES):
    """These tables also shrink to nothing, as on a new database."""
    sql("delete from network")
    sql(f"vacuum full {', '.join(tables)}")


def stop_autovacuum():
    sql(";".join(f"alter table {table} set (autovacuum_enabled = off)" for table in TABLES))


def clean_up():
    """As autovacuum does, it skips a table that's locked."""
    sql(f"vacuum (analyze, skip_locked) {', '.join(TABLES)}")


def upload_during_cleanup(model):
    """An upload takes its account's lock last, so holding that stops it with all its rows written."""
    command = ["psql", "-XAtq", os.environ["DATABASE_URL"]]
    with concurrent.futures.ThreadPoolExecutor() as pool:
        with subprocess.Popen(command, stdin=subprocess.PIPE, stdout=subprocess.PIPE, text=True) as holder:

            def ask(query):
                print(query + ";", file=holder.stdin, flush=True)
                return holder.stdout.readline().strip()

            ask("select pg_advisory_lock(hashtextextended('public.account', 1))")
            uploading = pool.submit(upload, model)
            while ask("select count(*) from pg_locks where not granted and pg_backend_pid() = any(pg_blocking_pids(pid))") == "0":
                assert not uploading.done(), uploading.result()
                time.sleep(0.05)
            clean_up()
        return uploading.result()


def add_networks_of_others(modelers):
    """Each new modeler gets as many networks as they may keep. Those are empty, to save time."""
    sql(f"""
        with team as (
          insert into account (name, role) select n, 'modeler' from generate_series(1, {modelers}) as n returning id)
        insert into network (name, owner_id, levels) select 'Other', id, array[0] from team, generate_series(1, 1000)""")
