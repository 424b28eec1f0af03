"""Brings about the database's routine cleanup at chosen moments, and times deletes."""
import concurrent.futures
import os
import subprocess
import time

from service import call, sql, upload

TABLES = ["network", "total", "basin", "link", "gauge", "scenario", "rain", "merge_attempt"]


def stop_autovacuum():
    sql(";".join(f"alter table {table} set (autovacuum_enabled = off)" for table in TABLES))


def clean_up():
    """As autovacuum does, it skips a table that's locked."""
    sql(f"vacuum (analyze, skip_locked) {', '.join(TABLES)}")


def upload_during_cleanup(model):
    """An upload takes its account's lock last, so holding that stops it with all its rows written."""
    command = ["psql", "-XAtq", os.environ["DATABASE_URL"]]
    with concurrent.futures.ThreadPoolExecutor() as pool:
        with subprocess.Popen(command, stdin=subprocess.PIPE, stdout=subprocess.PIPE, text=True) as holder:

            def ask(query):
                print(query + ";", file=holder.stdin, flush=True)
                return holder.stdout.readline().strip()

            ask("select pg_advisory_lock(hashtextextended('public.account', 1))")
            uploading = pool.submit(upload, model)
            while ask("select count(*) from pg_locks where not granted and pg_backend_pid() = any(pg_blocking_pids(pid))") == "0":
                assert not uploading.done(), uploading.result()
                time.sleep(0.05)
            clean_up()
        return uploading.result()


def add_networks_of_others(modelers):
    """Each new modeler gets as many networks as they may keep. Those are empty, to save time."""
    sql(f"""
        with team as (
          insert into account (name, role) select n, 'modeler' from generate_series(1, {modelers}) as n returning id)
        insert into network (name, owner_id, levels) select 'Other', id, array[0] from team, generate_series(1, 1000)""")


def time_delete(network):
    started = time.monotonic()
    call(204, "DELETE", network)
    return time.monotonic() - started


def delete_about_as_quickly(network, seconds_when_new):
    """The margin is for a machine that's busy with the other scripts."""
    took, allowed = time_delete(network), 3 * seconds_when_new + 5
    assert took < allowed, f"the delete took {took:.0f} s, and may take {allowed:.0f} s"
